.item-name { display: flex; align-items: center; gap: 0.5rem; padding-block: 0.3rem; }
.item-name input { width: 16rem; min-width: 8rem; font-weight: 600; }
input.figure.stock { width: 7rem; }
