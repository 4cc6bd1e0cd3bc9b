@import "stet/look";

@palette { color: #1d5c74; gray: warm }

:root {
  --font-size: 15px;
  --font-heading: "Iowan Old Style", Charter, Georgia, "Liberation Serif", serif;
  --paper: light-dark(#f6f2ea, #12100e);
  --background: var(--card);
  --night: #14303d;
  --warm: light-dark(#c2612f, #e8935f);
  --needed: light-dark(#24708c, #4ba0bf);
  --spare: #e3a62f;
  --reserve: light-dark(#5f9e6e, #6fb580);
  --rounding: light-dark(#7d5fa8, #a88bd4);
  --packing: light-dark(#aba291, #7d776c);
  --missing: light-dark(#c5372b, #f0766a);

  /* This keeps the bars and the screens to one width, in the middle of the window. */
  --gutter: max(1rem, (100% - 76rem) / 2);
}

body { min-height: 100dvh; background: var(--paper); }
h1 { font-size: clamp(1.5rem, 3.4vw, 2.2rem); }
h2 { font-family: var(--font-heading); font-size: 1.35rem; }

.screen {
  display: grid;
  grid-template-columns: minmax(0, 1fr);
  gap: 1.25rem;
  padding: 1.75rem var(--gutter) 4rem;
}

.screen-head { display: flex; flex-wrap: wrap; align-items: center; gap: 0.5rem; }
.screen-head hgroup { flex: 1 1 24rem; }
.screen-head select { width: auto; max-width: 14rem; }

.panel {
  min-width: 0;
  padding: clamp(0.9rem, 2vw, 1.4rem);
  border: 1px solid var(--border);
  border-radius: 0.75rem;
  background: var(--card);
}

/* A name may be a long code with no spaces, and mustn't run over the figures beside it. */
td.wrap, .alert, .sheet { overflow-wrap: anywhere; }

/* A notice may name sixteen kits, and its button has to stay on the screen. */
.toast > span { max-height: 40dvh; overflow-y: auto; overflow-wrap: anywhere; }

/* A field that reads as text until it's pointed at. */
input.quiet:not(:focus) {
  border-color: transparent;
  background: none;
  box-shadow: none;
  text-overflow: ellipsis;
}

input.quiet:hover:not(:focus) { border-color: var(--input); }
input.name { margin-left: -0.4rem; padding-inline: 0.4rem; font: 700 1.3rem var(--font-heading); }
input.figure { width: 5.5rem; text-align: right; }

.legend {
  display: flex;
  flex-wrap: wrap;
  gap: 0.25rem 1.5rem;
  margin: 0;
  padding: 0;
  list-style: none;
  color: var(--muted-foreground);
}

.legend li { margin: 0; }
.legend b { color: var(--foreground); font-weight: 600; }

.swatch {
  display: inline-block;
  width: 0.75em;
  height: 0.75em;
  margin-right: 0.45em;
  border-radius: 2px;
}

/* These headings wrap, so that every column fits on a tablet or a sheet of paper. */
.wrapped-headings :is(th, th *) { height: auto; white-space: normal; }
.wrapped-headings th { padding-bottom: 0.4rem; vertical-align: bottom; }
.many-columns th button { text-align: inherit; }

@media (40rem < width < 64rem) {
  .many-columns :is(td, th) { padding-inline: 0.25rem; }
  .many-columns td { font-size: 0.93em; }
  .many-columns input.figure { width: 4.5rem; padding-inline: 0.4rem; }
}

@page { margin: 12mm; }

@media print {
  :root { --font-size: 12px; color-scheme: light; }
  body { min-height: 0; background: none; }
  .screen { display: block; padding: 0; }
  .screen-only { display: none !important; }
  .panel { margin-top: 1rem; }
  .part, .swatch, .beyond-budget { print-color-adjust: exact; }
}
