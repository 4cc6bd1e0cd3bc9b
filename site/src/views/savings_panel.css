/* The height is the same before, during and after a search, so that the kits below hold still. */
.savings {
  display: flex;
  flex-wrap: wrap;
  align-content: safe center;
  align-items: center;
  gap: 0.6rem 1.5rem;
  height: calc(7.5rem + var(--remark-height, 0rem));
  padding: 0.5rem 0.9rem;
  overflow-y: auto;
  outline: none;
}

.has-limit { --remark-height: 1.75rem; }
.savings > :is(p, label, ul) { flex: 1 1 14rem; }
.savings > .ruled-out { flex-basis: 100%; }
ul { display: grid; gap: 0.15rem; margin: 0; padding: 0; list-style: none; }
li { display: flex; align-items: center; gap: 0.6rem; margin: 0; }

li div {
  display: flex;
  flex: 1;
  flex-wrap: wrap;
  align-items: baseline;
  justify-content: space-between;
  gap: 0 1rem;
}

li b { font-weight: 600; overflow-wrap: anywhere; }
progress { width: 100%; }

@media (width < 72rem) {
  .savings { height: calc(11.5rem + var(--remark-height, 0rem)); font-size: 0.93rem; }
  .has-limit { --remark-height: 3.25rem; }
}
