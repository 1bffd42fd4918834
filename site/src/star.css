.deep { stroke: var(--grout); stroke-width: 1.2; transition: fill 0.5s; }
.bright { transition: fill 0.5s, scale 0.4s; }

text { fill: var(--ink); text-anchor: middle; }
.name { font: 700 26px var(--font-heading); }
.accidentals { font: 400 20px var(--font-sans); letter-spacing: -0.12em; }
.detail { font-size: 16px; font-variant-numeric: tabular-nums; }

/* These are the piano's white keys, by which a player finds her way. */
.natural .deep { stroke: var(--gold); stroke-width: 4; }

/* These have the same step as a note that's sounding. */
.kin .deep { stroke: white; stroke-width: 6; stroke-linejoin: round; }

.tile { cursor: pointer; }
.tile[aria-pressed="true"] { cursor: grab; }
@media (hover: hover) { .tile:hover .deep { stroke: white; } }

.raised .face { scale: 1.24; }
.raised .deep { stroke-width: 9; }

@media (prefers-reduced-motion: no-preference) {
  .raised .face { animation: rise 0.14s ease-out; }
}

@keyframes rise { from { scale: 1; } }
