.screen-bar {
  position: sticky;
  z-index: 5;
  top: 0;
  display: flex;
  flex-wrap: wrap;
  align-items: center;
  justify-content: space-between;
  gap: 0 2rem;
  padding: 0 var(--gutter);
  border-bottom: 1px solid var(--border);
  background: var(--card);
}

.screen-bar :global([role="tablist"]) { max-width: 100%; border: 0; box-shadow: none; }
.screen-bar :global([role="tab"]) { height: 3rem; font-size: 1rem; }

.ticker {
  display: flex;
  flex-wrap: wrap;
  align-items: center;
  gap: 0 1rem;
  margin: 0;
  padding: 0.4rem 0;
}

/* Long figures wrap beside the tabs, so that a kit's buttons don't move from under the pointer. */
@media (width >= 64rem) {
  .ticker { flex: 1; justify-content: end; padding: 0; line-height: 1.4; }
}

@media (width < 36rem) {
  .screen-bar :global([role="tablist"]) { flex: 1; justify-content: space-between; gap: 0; }
  .screen-bar :global([role="tab"]) { height: 2.6rem; padding-inline: 0.2rem; font-size: 0.93rem; }
  .ticker { flex-basis: 100%; font-size: 0.87rem; }
}
