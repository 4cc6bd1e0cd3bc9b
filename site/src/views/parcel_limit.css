label { display: flex; align-items: center; gap: 0.6rem; }
input { width: 5.5rem; text-align: right; }
