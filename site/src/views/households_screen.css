.sites {
  display: grid;
  grid-template-columns: 14rem minmax(0, 1fr);
  align-items: start;
  gap: 1.25rem;
}

.sites :global([role="tablist"]) {
  gap: 0.25rem;
  max-height: 38rem;
  overflow: auto;
  border: 0;
  box-shadow: none;
}

.sites :global([role="tab"]) {
  flex: none;
  justify-content: space-between;
  gap: 0.75rem;
  height: 2.75rem;
  padding: 0 0.9rem;
  border: 1px solid transparent;
  border-radius: 0.5rem;
  box-shadow: none;
  font-size: 1rem;
}

.sites :global([role="tab"][aria-selected="true"]) {
  border-color: var(--border);
  background: var(--card);
}

bdi, bdi :global(.framed) { display: block; overflow: hidden; text-overflow: ellipsis; }
.name { flex: 1 1 12rem; width: auto; max-width: 24rem; }

@media (width < 56rem) {
  .sites { grid-template-columns: minmax(0, 1fr); }
  .sites :global([role="tablist"]) { max-height: 12rem; }
}
