/* It's always this high, and a big chord scrolls, so that the page doesn't jump as she plays. */
.readout { --height: 15.5rem; min-height: var(--height); font-size: 0.85rem; }

h2 { padding-top: 0.5rem; color: var(--gold); }
p { margin-top: 0.45rem; color: var(--dim); line-height: 1.4; }
b { color: var(--ivory); font-weight: 600; }

ol { max-height: var(--height); margin: 0; padding: 0; overflow-y: auto; list-style: none; }

li {
  display: grid;
  grid-template-columns: 2.7rem minmax(0, 1fr) 4rem;
  align-items: center;
  margin: 0;
  padding: 0.4rem 0;
  border-top: 1px solid var(--line);
  column-gap: 0.55rem;
  line-height: 1.35;
}

.swatch {
  grid-row: span 2;
  padding: 0.35rem 0;
  border-radius: 7px;
  color: var(--ink);
  font-weight: 700;
  text-align: center;
}

li:first-child > * { grid-row: 1; }
.steps { text-align: right; white-space: nowrap; font-variant-numeric: tabular-nums; }
.miss { color: var(--dim); font-size: 0.8rem; }

.meter {
  position: relative;
  height: 0.8rem;
  margin-inline: 4px;
  background:
    linear-gradient(var(--gold) 0 0) center / 2px 100% no-repeat,
    linear-gradient(#4a5388 0 0) center / 100% 2px no-repeat;
}

.meter i {
  position: absolute;
  top: 50%;
  width: 8px;
  height: 8px;
  translate: -50% -50%;
  border-radius: 50%;
  background: white;
  transition: left 0.4s;
}

/* Four rows fit, which leaves room on the screen for the tiles and the strip. */
@media (max-width: 40rem) {
  .readout { --height: 12rem; height: var(--height); overflow-y: auto; }
}
