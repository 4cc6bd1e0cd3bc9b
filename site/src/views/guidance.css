.steps {
  display: grid;
  grid-template-columns: repeat(auto-fit, minmax(16rem, 1fr));
  gap: 0.9rem;
  margin: 0;
  padding: 0;
  list-style: none;
}

.steps li { display: grid; margin: 0; }

.steps button {
  display: grid;
  grid-template-columns: auto 1fr;
  justify-items: start;
  gap: 0.1rem 0.8rem;
  text-align: left;
}

.steps button:hover { border-color: var(--primary-text); }
.steps :global(svg) { grid-row: span 2; width: 1.8rem; height: 1.8rem; color: var(--primary-text); }
.steps .is-done :global(svg) { color: var(--success); }

/* This takes up some of the gap between a screen's parts, and on paper there's none. */
@media screen {
  .example-note { margin-top: -0.9rem; }
}
