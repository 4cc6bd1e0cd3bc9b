.kit {
  display: grid;
  grid-template-columns: minmax(0, 1fr);
  align-content: start;
  gap: 0.5rem;
  margin: 0;
  padding: 0.8rem 0.9rem;
}

header, footer, .packing-cost, .contents li { display: flex; align-items: center; }
header { gap: 0.6rem; }
header input { flex: 1; min-width: 0; }
.contents { margin: 0; padding: 0; list-style: none; }
.contents li { margin: 0 -0.4rem; padding: 0 0.2rem 0 0.4rem; border-radius: 0.4rem; }
.contents bdi { flex: 1; min-width: 0; overflow-wrap: anywhere; text-align: left; }

.contents input {
  width: 2.1rem;
  height: 2rem;
  min-height: 0;
  padding: 0;
  font-weight: 650;
  text-align: center;
}

.contents button { background: var(--secondary); color: var(--foreground); }
.is-absent bdi, .is-absent input { color: var(--muted-foreground); font-weight: 400; }
.packing-cost { justify-content: space-between; font-size: inherit; font-weight: 400; }

footer {
  justify-content: space-between;
  gap: 0.5rem;
  min-height: 2.2rem;
  padding-top: 0.55rem;
  border-top: 1px dashed var(--input);
}

.is-changed { background: var(--warning-soft); }
