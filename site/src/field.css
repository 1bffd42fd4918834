.field svg {
  display: block;
  width: 100%;
  overflow: visible;
  user-select: none;
  -webkit-user-select: none;
  touch-action: none;
}

.deep {
  stroke: var(--grout);
  stroke-width: 1.5;
  transition: fill 0.5s;
}

.bright { transition: fill 0.5s, scale 0.4s; }

text {
  fill: var(--ink);
  text-anchor: middle;
  pointer-events: none;
}

.name { font: 700 24px var(--font-heading); }
.accidentals { font: 400 19px var(--font-sans); letter-spacing: -0.12em; }
.detail { font-size: 15px; font-variant-numeric: tabular-nums; }

.crosses { fill: #1a2352; }
.studs { fill: var(--grout); opacity: 0.6; }

/* These are the piano's white keys, by which a player finds her way. */
.natural .deep { stroke: var(--ivory); stroke-width: 3.5; }

.tile { cursor: pointer; transition: opacity 0.35s; }
.halo { fill: none; stroke: white; stroke-width: 7; stroke-linejoin: round; visibility: hidden; }

/* While a chord sounds, the other tiles dim, apart from those that have one of its steps. */
.playing .tile { opacity: 0.55; }
.playing .tile:is(.kin, :hover) { opacity: 1; transition-duration: 0s; }
.tile[aria-pressed="true"] .halo { visibility: visible; scale: 1.1; filter: drop-shadow(0 0 12px white); }

.constellation { fill: none; stroke: white; stroke-width: 6; stroke-linejoin: round; }
