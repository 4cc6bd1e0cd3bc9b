/* A border is printed even when backgrounds aren't. */
.framed {
  display: inline-block;
  max-width: 100%;
  padding-inline: 0.3em;
  border: 1px solid;
  border-radius: 0.25em;
  line-height: 1.3;
}

.kit-color-1 { --kit: #17808a; }
.kit-color-2 { --kit: #b8452f; }
.kit-color-3 { --kit: #4c55b0; }
.kit-color-4 { --kit: #a8740f; }
.kit-color-5 { --kit: #a5478c; }
.kit-color-6 { --kit: #4f8434; }
.kit-color-7 { --kit: #2c76c0; }
.kit-color-0 { --kit: #7d6551; }

.kit-mark {
  display: inline-grid;
  flex: none;
  place-items: center;
  width: 1.55em;
  height: 1.55em;
  border-radius: 0.35em;
  background: var(--kit);
  color: white;
  print-color-adjust: exact;
}

.kit-mark.top-up {
  background: color-mix(in oklab, var(--kit) 20%, transparent);
  color: light-dark(var(--kit), color-mix(in oklab, var(--kit), white 50%));
}

.kit-mark :global(svg) { width: 1.05em; height: 1.05em; }
.kit-name { display: inline-flex; align-items: center; gap: 0.45em; vertical-align: middle; }

/* A long name wraps inside its frame, which stays beside its count. */
.counted { display: flex; align-items: baseline; white-space: pre; }
.counted .framed { white-space: normal; }

.parcels {
  display: inline-flex;
  flex-wrap: wrap;
  align-items: center;
  gap: 0.25em 0.45em;
  padding-block: 0.1em;
  vertical-align: middle;
}

.plus { color: var(--muted-foreground); }

.people { display: inline-flex; align-items: end; gap: 0.12em; }
.adult { width: 0.65em; height: 1.3em; fill: var(--primary-text); }
.child { width: 0.48em; height: 0.96em; fill: var(--warm); }
