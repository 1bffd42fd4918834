.field svg {
  display: block;
  width: 100%;
  user-select: none;
}

.deep {
  stroke: var(--grout);
  stroke-width: 1.5;
  transition: fill 0.5s;
}

.bright { transition: fill 0.5s, scale 0.4s; }

text {
  fill: var(--ink);
  text-anchor: middle;
  pointer-events: none;
}

.name { font: 700 24px var(--font-heading); }
.accidentals { font: 400 19px var(--font-sans); letter-spacing: -0.12em; }
.detail { font-size: 15px; font-variant-numeric: tabular-nums; }

.crosses { fill: #1a2352; }
.studs { fill: var(--grout); opacity: 0.6; }

/* These are the piano's white keys, by which a player finds her way. */
.natural .deep { stroke: var(--ivory); stroke-width: 3.5; }
