.field svg {
  display: block;
  width: 100%;
  overflow: visible;
  outline: none;
  user-select: none;
  -webkit-user-select: none;
  touch-action: none;
}

.crosses { fill: #1a2352; }
.studs { fill: var(--grout); opacity: 0.6; }

.constellation { pointer-events: none; }
.constellation polyline { fill: none; stroke: white; stroke-width: 4; filter: drop-shadow(0 0 2px var(--night)); }
