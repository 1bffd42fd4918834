.settings { display: flex; flex-wrap: wrap; justify-content: center; gap: 0.5rem 1.5rem; }

.setting {
  display: flex;
  flex-wrap: wrap;
  justify-content: center;
  align-items: center;
  gap: 0.55rem;
  color: var(--dim);
  font-size: 0.82rem;
  font-weight: 400;
}

.setting :global(input) { width: 6.5rem; accent-color: var(--gold); }

/* These are chosen once and left, so they're quieter than the controls for playing. */
.settings .segmented { background: none; box-shadow: inset 0 0 0 1px var(--line); }

.settings .segmented button.small[aria-pressed="true"] {
  border-color: transparent;
  background: #39427a;
  color: white;
}
