.to-pay-steps {
  display: grid;
  grid-template-columns: repeat(auto-fit, minmax(min(10.5rem, 100%), 1fr));
  gap: 0.5rem 1.5rem;
  margin: 0;
  padding-top: 0.75rem;
  border-top: 1px solid var(--border);
}

dt { display: flex; align-items: center; gap: 0.4rem; min-height: 2.3rem; font-weight: 500; }
dd { margin: 0; }
dt, dd:last-child { color: var(--muted-foreground); }
dt + dd { font-size: 1.15em; font-weight: 600; }
dd:last-child { font-size: 0.93em; }
input { width: 3.2rem; height: 1.9rem; color: var(--foreground); text-align: right; }
