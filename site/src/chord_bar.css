.chord-bar {
  display: flex;
  flex-wrap: wrap;
  align-items: center;
  justify-content: center;
  gap: 0.5rem 1rem;
}

.hold::before { content: ""; width: 0.6rem; height: 0.6rem; border: 1px solid; border-radius: 50%; }
.hold[aria-pressed="true"]::before { background: currentColor; }

/* Each arrow points the way that the chord will go on the tilted grid. */
.moves { display: flex; gap: 0.25rem; }
.arrow { border-radius: 50%; }
.whole_up :global(svg) { rotate: -22deg; }
.half_up :global(svg) { rotate: 68deg; }
.whole_down :global(svg) { rotate: 158deg; }
.half_down :global(svg) { rotate: 248deg; }

@media (max-width: 34rem) {
  .chord-bar { justify-content: space-between; column-gap: 0.25rem; }
  .segmented { display: flex; flex-wrap: wrap; order: 1; width: 100%; }
  .segmented :global(button) { flex: auto; padding-inline: 0.2rem; font-size: 0.85rem; }
}
