:global(#type-table table) { table-layout: auto; }
:global(#type-table td) { padding-block: 0.3rem; }
:global(#type-table .parcels) { font-size: 0.9rem; }

.household {
  display: inline-flex;
  align-items: center;
  gap: 0.6rem;
  color: inherit;
  font-weight: 500;
  vertical-align: middle;
  white-space: nowrap;
  text-decoration: none;
}

/* The headings only have to wrap on paper, so on a screen they keep the data table's own style. */
@media screen {
  :global(#type-table :is(th, th *)) { all: revert-layer; }
}

@media print {
  .household { flex-direction: column; align-items: start; gap: 0.1rem; }

  /* The other columns are as narrow as they can be, and the kits have the rest of the sheet. */
  :global(#type-table :is(td, th)) { padding-inline: 0.55rem; }
  :global(#type-table td.wrap) { width: 100%; }
  :global(#type-table .parcels) { font-size: inherit; }
}
