.field svg {
  display: block;
  width: 100%;
  overflow: visible;
  outline: none;
  user-select: none;
  -webkit-user-select: none;
  touch-action: none;
}

.crosses { fill: #1a2352; }
.studs { fill: var(--grout); opacity: 0.6; }

.constellation { pointer-events: none; }

/* A wider shadow would dim the tiles beside the chord, and their colors would be wrong. */
.sounding { filter: drop-shadow(0 0 2px var(--night)) drop-shadow(0 0 2px var(--night)); }

/* The clip comes after the filter, so it keeps the line's shadow off the names too. */
.constellation polyline {
  fill: none;
  stroke: white;
  stroke-width: 5;
  filter: drop-shadow(0 0 2px var(--night));
  clip-path: url(#clear_of_writing);
}

.cursor { display: none; fill: none; stroke: var(--gold); stroke-width: 7; pointer-events: none; }
svg:focus .cursor { display: inline; }

.pan { display: none; }

/* In a wide, short window, the tiles leave room under them for the progression. */
@media (width > 64rem) {
  .window { max-width: max(48rem, (100svh - 23rem) * 2.07); margin-inline: auto; }
}

@media (max-width: 40rem) {
  .window { margin-inline: -0.75rem; overflow-x: clip; }

  /* Half of the keyboard is out of sight, so it can slide by half of its own width. */
  .field svg { width: 200%; max-width: none; translate: calc(var(--pan) * -0.5%); }

  .pan { display: flex; align-items: center; gap: 0.6rem; color: var(--dim); font-size: 0.8rem; }
  .pan :global(input) { flex: 1; accent-color: var(--gold); }
}
