.demos { display: flex; flex-wrap: wrap; gap: 0.4rem; }

button {
  min-height: 2.1rem;
  padding-inline: 0.8rem;
  border: 1px solid #7c6a45;
  border-radius: 2rem;
  background: none;
  color: var(--gold);
}

button:hover { background: var(--panel); }
button :global(svg) { width: 0.75rem; height: 0.75rem; fill: currentColor; }

@media (max-width: 34rem) {
  .demos { display: grid; grid-template-columns: 1fr 1fr; width: 100%; }
  button { padding-inline: 0.3rem; }
}
