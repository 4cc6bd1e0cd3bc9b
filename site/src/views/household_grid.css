:global(#household-grid table) { table-layout: fixed; min-width: 52rem; }
:global(#household-grid :is(td, th)) { height: auto; padding: 2px; border: 0; box-shadow: none; }
:global(#household-grid :is(td, th):first-child) { width: 6.5rem; }
:global(#household-grid th:not(:first-child)) { text-align: center; }

input {
  width: 100%;
  min-width: 3.3rem;
  height: 2.2rem;
  padding: 0 0.1rem;
  border-color: var(--border);
  background: color-mix(in oklab, var(--needed) var(--shade), var(--card));
  box-shadow: none;
  text-align: center;
}

input:hover { border-color: var(--input); }
