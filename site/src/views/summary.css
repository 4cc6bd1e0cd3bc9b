.figures {
  display: grid;
  grid-template-columns: repeat(auto-fit, minmax(min(13rem, 45%), 1fr));
  gap: 1.25rem 1.5rem;
  margin: 0;
}

/* One of the figures is drawn by budget.stet. */
.figures > :global(div) {
  display: grid;
  grid-template-columns: minmax(0, 1fr);
  align-content: start;
  gap: 0.15rem;
  min-width: 0;
}

.figures :global(dt) { color: var(--muted-foreground); font-weight: 500; }
.figures :global(dd) { margin: 0; }
.figures :global(dd:last-child:not(.danger, .success)) { color: var(--muted-foreground); }

.figures :global(dt + dd) {
  font-size: clamp(1.15rem, 2.4vw, 1.75rem);
  font-weight: 650;
  line-height: 2.6rem;
  letter-spacing: -0.02em;
}

/* Half of a phone's width is too little for the budget's field. */
@media (width < 26rem) {
  .figures { grid-template-columns: minmax(0, 1fr); gap: 0.75rem; }
}
