.sheet { --gap: 0.7rem; }

header {
  display: flex;
  flex-wrap: wrap;
  align-items: end;
  justify-content: space-between;
  gap: 0.5rem 2rem;
  padding-bottom: 0.6rem;
  border-bottom: 3px solid var(--foreground);
}

.for-no-site header { padding: 0.6rem 0.9rem; border: 3px dashed var(--foreground); }

h2 { font-size: 1.8rem; }
h3 { margin-top: 0.4rem; break-after: avoid; }
.size { display: grid; margin-left: auto; text-align: right; }
.size b { font-size: 1.35rem; }
.note { padding-left: 0.6rem; border-left: 3px solid; }
.in-all { color: var(--muted-foreground); }
.quantity { display: inline-block; }

.tick {
  display: inline-block;
  width: 1.1em;
  height: 1.1em;
  border: 1.5px solid;
  border-radius: 2px;
  vertical-align: middle;
}

footer { display: flex; gap: 1.5rem; margin-top: 2.2rem; break-inside: avoid; }
footer span { flex: 1; padding-top: 0.2rem; border-top: 1px solid; font-size: 0.85em; }

/* On a phone, the rows are cards. */
@media print, (width > 40rem) {
  .sheet :global(table) { table-layout: fixed; }
  .sheet :global(th:first-child) { width: 11.5em; }
  .sheet :global(th:nth-child(2)) { width: 6em; }
  .sheet :global(th:nth-child(4)) { width: 5.5em; }
  .sheet :global(:is(td, th)) { height: auto; padding-block: 0.3em; }
}

@media screen {
  .running-head { display: none; }

  .sheet {
    width: min(100%, 58rem);
    margin-inline: auto;
    padding: clamp(1rem, 4vw, 2.5rem);
    background: var(--card);
    box-shadow: 0 1px 2px #0002, 0 6px 20px #0001;
  }
}

@media print {
  /* Without their icons, most households' parcels fit on one line. */
  .sheet :global(.handout .kit-mark) { display: none; }

  /* A table's header is printed again on each sheet, if it's under a quarter of a sheet high. The
     list's own heading can be taller than that, so this has just the site's name. */
  .sheet { display: table; width: 100%; table-layout: fixed; }
  .running-head { display: table-header-group; break-inside: avoid; }
  .running-head p { margin: 0 0 0.2rem; font-weight: 650; text-align: right; }

  .sheet > :global(*) { margin-bottom: 0.5rem; }
  .sheet + .sheet { break-before: page; }
  .sheet :global(:is(td, th)) { padding-block: 0.12em; }
}
