:global(#needs-table th:first-child) { width: 24%; }
.item-name { display: flex; align-items: center; gap: 0.5rem; padding-block: 0.3rem; }
.item-name input { flex: 1; width: 8rem; min-width: 8rem; font-weight: 600; }
input.figure.stock { min-width: 6.5rem; }
