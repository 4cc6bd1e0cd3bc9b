section { --gap: 0.75rem; outline: none; }
.effects { display: grid; grid-template-columns: 1fr; gap: 0; margin: 0; }

.effects div {
  display: grid;
  grid-template-columns: 1fr auto;
  gap: 0 0.75rem;
  padding: 0.4rem 0;
  border-bottom: 1px solid var(--border);
}

.effects dt { color: var(--foreground); font-weight: 600; }
.effects dd { grid-row: 2; margin: 0; font-size: 0.9rem; }
.effects dd:not(.success, .danger) { color: var(--muted-foreground); }
.effects .shift { grid-area: 1 / 2 / 3; align-self: center; font-size: 1.3rem; font-weight: 650; }

.changes {
  max-height: 8rem;
  margin: 0;
  padding: 0.5rem 0.75rem;
  overflow-y: auto;
  border-radius: 0.4rem;
  background: var(--warning-soft);
  list-style: none;
}

.changes li { margin: 0; overflow-wrap: anywhere; }

.moved, .last-change { font-size: 0.9rem; }
.last-change b { white-space: nowrap; }

@media (width < 56rem) {
  .last-change {
    position: fixed;
    z-index: 4;
    inset: auto 0 0;
    padding: 0.75rem 1rem;
    background: var(--night);
    color: white;
    text-align: center;
  }
}
