.cost-bar {
  position: relative;
  display: flex;
  height: 1.75rem;
  margin-top: 1.25rem;
  background: var(--secondary);
}

.part { transition: width 0.25s; }
.needed { background: var(--needed); }
.spare { background: var(--spare); }
.reserve { background: var(--reserve); }
.rounding { background: var(--rounding); }
.packing { background: var(--packing); }

.beyond-budget {
  position: absolute;
  inset-block: -0.35rem;
  right: 0;
  border-left: 2px solid var(--foreground);
  background: repeating-linear-gradient(135deg, var(--missing) 0 2px, transparent 2px 6px);
  transition: left 0.25s;
}

.beyond-budget span {
  position: absolute;
  top: -1.05rem;
  right: calc(100% + 0.35rem);
  font-size: 0.8rem;
  font-weight: 600;
}

.beyond-budget.is-early span { right: auto; left: 0.35rem; }
