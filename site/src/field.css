.field svg {
  display: block;
  width: 100%;
  overflow: visible;
  outline: none;
  user-select: none;
  -webkit-user-select: none;
  touch-action: none;
}

.crosses { fill: #1a2352; }
.studs { fill: var(--grout); opacity: 0.6; }

.constellation {
  filter: drop-shadow(0 0 5px var(--night)) drop-shadow(0 0 14px var(--night));
  pointer-events: none;
}

.constellation polyline { fill: none; stroke: white; stroke-width: 5; }
