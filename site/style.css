@import "stet/look";

@palette { color: #1d5c74; gray: warm }

:root {
  --font-size: 15px;
  --font-heading: "Iowan Old Style", Charter, Georgia, "Liberation Serif", serif;
  --paper: light-dark(#f6f2ea, #131618);
  --night: #14303d;
  --warm: light-dark(#c2612f, #e8935f);
  --needed: light-dark(#24708c, #4ba0bf);
  --spare: #e3a62f;
  --packing: light-dark(#aba291, #7d776c);
  --missing: light-dark(#c5372b, #f0766a);

  /* This keeps the bars and the screens to one width, in the middle of the window. */
  --gutter: max(1rem, (100% - 76rem) / 2);
}

body { background: var(--paper); }
h1 { font-size: clamp(1.5rem, 3.4vw, 2.2rem); }
h2 { font-family: var(--font-heading); font-size: 1.35rem; }

.masthead {
  position: relative;
  display: flex;
  align-items: center;
  gap: 0.5rem 1rem;
  padding: 0.8rem var(--gutter) calc(0.8rem + 12px);
  background: var(--night);
  color: white;
}

/* The lower edge is woven like a Bedouin blanket's. */
.masthead::after {
  content: "";
  position: absolute;
  inset: auto 0 0;
  height: 12px;
  border-block: 2px solid #e3a62f;
  background: conic-gradient(from 135deg at 50% 0, #f6f2ea 90deg, #b8452f 0) 0 0 / 16px 8px;
  box-sizing: border-box;
}

.wordmark { display: flex; flex: none; align-items: center; gap: 0.5rem; font: 700 1.4rem var(--font-heading); }
.wordmark svg { width: 1.5rem; height: 1.5rem; color: #a9dcef; }

.screen { display: grid; grid-template-columns: minmax(0, 1fr); gap: 1.25rem; padding: 1.75rem var(--gutter) 4rem; }

.panel {
  --background: var(--card);
  min-width: 0;
  padding: clamp(0.9rem, 2vw, 1.4rem);
  border: 1px solid var(--border);
  border-radius: 0.75rem;
  background: var(--card);
}

.legend { display: flex; flex-wrap: wrap; gap: 0.25rem 1.5rem; margin: 0; padding: 0; list-style: none; color: var(--muted-foreground); }
.legend li { margin: 0; }
.legend b { color: var(--foreground); font-weight: 600; }
.swatch { display: inline-block; width: 0.75em; height: 0.75em; margin-right: 0.45em; border-radius: 2px; }

.order-tables { display: flex; flex-wrap: wrap; gap: 1.25rem; }
.order-tables > * { flex: 1 1 27rem; }
.order-tables > :last-child { flex-basis: 38rem; }
