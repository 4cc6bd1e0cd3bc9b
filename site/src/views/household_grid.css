input {
  width: 100%;
  min-width: 3.3rem;
  height: 2.2rem;
  padding: 0 0.1rem;
  border-color: var(--border);
  background: color-mix(in oklab, var(--needed) var(--shade), var(--card));
  box-shadow: none;
  text-align: center;
}

input:hover { border-color: var(--input); }
