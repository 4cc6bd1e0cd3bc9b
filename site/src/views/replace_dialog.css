fieldset { min-width: 0; }
label { display: flex; align-items: center; gap: 0.6rem; }
label input { flex: none; }
bdi, .outcome { overflow-wrap: anywhere; }
.outcome { margin-top: 1rem; }

/* A survey may have dozens of columns. The padding leaves room for the focus ring. */
.choices {
  display: grid;
  gap: inherit;
  max-height: 35vh;
  margin: -4px;
  padding: 4px;
  overflow-y: auto;
}
