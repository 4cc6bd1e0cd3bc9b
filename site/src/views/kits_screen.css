.shelves { display: grid; grid-template-columns: minmax(0, 1fr); gap: 1.75rem; }
.shelves section { --gap: 0.6rem; }

.shelf {
  display: grid;
  grid-template-columns: repeat(auto-fill, minmax(15.5rem, 1fr));
  gap: 0.9rem;
  margin: 0;
  padding: 0;
  list-style: none;
}
