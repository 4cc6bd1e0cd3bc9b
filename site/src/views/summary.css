.figures {
  display: grid;
  grid-template-columns: repeat(auto-fit, minmax(min(13rem, 45%), 1fr));
  gap: 1.25rem 1.5rem;
  margin: 0;
}

.figures > div {
  display: grid;
  grid-template-columns: minmax(0, 1fr);
  align-content: start;
  gap: 0.15rem;
  min-width: 0;
}

.figures dt { color: var(--muted-foreground); font-weight: 500; }
.figures dd { margin: 0; }
.figures dd:last-child:not(.danger, .success) { color: var(--muted-foreground); }

.figures dt + dd {
  font-size: clamp(1.15rem, 2.4vw, 1.75rem);
  font-weight: 650;
  line-height: 2.6rem;
  letter-spacing: -0.02em;
}

.budget { display: flex; align-items: center; gap: 0.3em; }

.budget :global(input) {
  flex: 0 1 9em;
  width: 0;
  min-width: 0;
  height: 2.4rem;
  padding: 0 0.3em;
  font: inherit;
  letter-spacing: inherit;
}

.cost-bar {
  position: relative;
  display: flex;
  height: 1.75rem;
  margin-top: 1.25rem;
  background: var(--secondary);
}

.part { transition: width 0.25s; }
.needed { background: var(--needed); }
.spare { background: var(--spare); }
.reserve { background: var(--reserve); }
.rounding { background: var(--rounding); }
.packing { background: var(--packing); }

.beyond-budget {
  position: absolute;
  inset-block: -0.35rem;
  right: 0;
  border-left: 2px solid var(--foreground);
  background: repeating-linear-gradient(135deg, var(--missing) 0 2px, transparent 2px 6px);
  transition: left 0.25s;
}

.beyond-budget span {
  position: absolute;
  top: -1.05rem;
  right: calc(100% + 0.35rem);
  font-size: 0.8rem;
  font-weight: 600;
}

.beyond-budget.is-early span { right: auto; left: 0.35rem; }

.alert { display: flex; flex-wrap: wrap; align-items: center; gap: 0.25rem 0.6rem; }
.alert > span { flex: 1 1 14rem; }
.alert button { display: inline-flex; align-items: center; gap: 0.25rem; font-weight: 600; }

/* Half of a phone's width is too little for the budget's field. */
@media (width < 26rem) {
  .figures { grid-template-columns: minmax(0, 1fr); gap: 0.75rem; }
}
