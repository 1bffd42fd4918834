.comparison { min-width: 0; }
.comparison :global(table) { min-width: 43rem !important; }
.comparison :global(tr) { --row-background: var(--night); }
.comparison :global(thead th) { background: var(--night); }
p { margin: 0.4rem 0 0.8rem; color: var(--dim); }

.entry {
  justify-content: space-between;
  width: 6.2rem;
  color: var(--dim);
  font-variant-numeric: tabular-nums;
}

.entry.sweet { color: var(--gold); }
