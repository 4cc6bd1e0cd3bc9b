.budget { display: flex; align-items: center; gap: 0.3em; }

.budget :global(input) {
  flex: 0 1 9em;
  width: 0;
  min-width: 0;
  height: 2.4rem;
  padding: 0 0.3em;
  font: inherit;
  letter-spacing: inherit;
}
