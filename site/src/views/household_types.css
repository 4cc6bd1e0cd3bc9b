.household {
  display: inline-flex;
  align-items: center;
  gap: 0.6rem;
  color: inherit;
  font-weight: 500;
  vertical-align: middle;
  white-space: nowrap;
  text-decoration: none;
}

@media print {
  .household { flex-direction: column; align-items: start; gap: 0.1rem; }
}
