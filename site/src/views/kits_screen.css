.shelves { display: grid; grid-template-columns: minmax(0, 1fr); gap: 1.4rem; }
.shelves section { --gap: 0.6rem; }

.shelf {
  display: grid;
  grid-template-columns: repeat(auto-fill, minmax(15.5rem, 1fr));
  gap: 0.9rem;
  margin: 0;
  padding: 0;
  list-style: none;
}

.workshop {
  display: grid;
  grid-template-columns: minmax(0, 1fr) 23rem;
  align-items: start;
  gap: 1.25rem;
}

aside { position: sticky; top: 4rem; max-height: calc(100dvh - 5rem); overflow-y: auto; }

@media (width < 56rem) {
  .workshop { grid-template-columns: minmax(0, 1fr); }
  aside { position: static; max-height: none; }
}
