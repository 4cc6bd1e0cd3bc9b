:global(:is(#kit-table, #item-table) td.wrap) { min-width: 7rem; }
