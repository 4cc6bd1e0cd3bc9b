.unpacked { width: min(42rem, 100% - 1.5rem); max-width: none; }
h2 { display: flex; flex-wrap: wrap; align-items: center; gap: 0.25rem 0.6rem; margin: 0; }
.needs { margin: 0; padding: 0; border-top: 1px solid var(--border); list-style: none; }

.needs li {
  display: grid;
  grid-template-columns: minmax(0, 9rem) 1fr auto;
  align-items: center;
  gap: 0.75rem;
  margin: 0;
  padding: 0.55rem 0;
  border-bottom: 1px solid var(--border);
}

.needs b { font-weight: 600; overflow-wrap: anywhere; }
.dots { display: flex; flex-wrap: wrap; gap: 3px; }

.dot {
  display: inline-block;
  width: 0.8rem;
  height: 0.8rem;
  border-radius: 50%;
  vertical-align: -1px;
}

.met { background: var(--needed); }
.spare { border-radius: 2px; background: var(--spare); }
.missing { border: 2px solid var(--missing); }
.verdict { color: var(--muted-foreground); }

@media (width < 32rem) {
  .needs li { grid-template-columns: 1fr auto; gap: 0.25rem; }
  .dots { grid-area: 2 / 1 / 3 / 3; }
}
