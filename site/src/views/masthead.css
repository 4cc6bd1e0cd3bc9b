.masthead {
  position: relative;
  display: flex;
  align-items: center;
  gap: 0.5rem 1rem;
  padding: 0.8rem var(--gutter) calc(0.8rem + 12px);
  background: var(--night);
  color: white;
}

/* The lower edge is woven like a Bedouin blanket's. */
.masthead::after {
  content: "";
  position: absolute;
  inset: auto 0 0;
  height: 12px;
  border-block: 2px solid #e3a62f;
  background: conic-gradient(from 135deg at 50% 0, #f6f2ea 90deg, #b8452f 0) 0 0 / 16px 8px;
  box-sizing: border-box;
}

.wordmark {
  display: flex;
  flex: none;
  align-items: center;
  gap: 0.5rem;
  font: 700 1.4rem var(--font-heading);
}

.wordmark :global(svg) { width: 1.5rem; height: 1.5rem; color: #a9dcef; }

.plan-title { flex: 0 1 22rem; min-width: 0; }
.tools { display: flex; gap: 0.25rem; margin-left: auto; }

@media (width < 36rem) {
  .masthead { flex-wrap: wrap; gap: 0; padding-block: 0.5rem 1rem; }
  .wordmark { font-size: 1.2rem; }
  .tools { gap: 0; }
  .tools > :global(button) { padding-inline: 0.55rem; }
  .plan-title { flex-basis: 100%; order: 1; }
}
