.tuner {
  display: grid;
  grid-template-columns: auto auto minmax(0, 1fr);
  align-items: center;
  gap: 0.25rem 1.5rem;
  padding: 0.7rem 1rem 0.55rem;
  border: 1px solid var(--line);
  border-radius: 14px;
  background: var(--panel);
}

.count { display: flex; align-items: center; gap: 0.5rem; }
.count p { display: grid; justify-items: center; }

.count strong {
  color: var(--gold);
  font: 600 2.6rem/0.95 var(--font-heading);
  font-variant-numeric: lining-nums tabular-nums;
}

.count span { color: var(--dim); font-size: 0.75rem; }
.count :global(button) { border-radius: 50%; }

.landmarks :global(button) {
  min-width: 2.6rem;
  min-height: 2.4rem;
  padding: 0;
  font-size: 1.05rem;
}

.remarks { display: grid; grid-column: 1 / -1; font-variant-numeric: tabular-nums; }
.remarks p { grid-area: 1 / 1; margin: 0; }
.spacer { visibility: hidden; }
.refused { color: var(--alarm); }
.remark em { color: var(--gold); font-style: normal; font-weight: 600; }

.slider { position: relative; container-type: inline-size; padding: 0.2rem 0 1.15rem; border-radius: 6px; }
.slider:has(:focus-visible) { outline: 2px solid var(--gold); outline-offset: 3px; }

/* The real slider lies unseen over the chart. Its thumb is one of the 68 columns wide. */
.slider :global(input) {
  --thumb: calc(100cqw / 68);
  position: absolute;
  inset: 0;
  width: 100%;
  height: 100%;
  margin: 0;
  opacity: 0;
  cursor: ew-resize;
  appearance: none;
}

/* A finger can't pick out one column, and needs something to take hold of. */
@media (pointer: coarse) { .slider :global(input) { --thumb: 10px; } }

.slider :global(input)::-webkit-slider-thumb { width: var(--thumb); height: 4rem; appearance: none; }
.slider :global(input)::-moz-range-thumb { width: var(--thumb); height: 4rem; }

.chart { position: relative; display: flex; height: 2.7rem; }
.band { position: absolute; inset-inline: 0; border-radius: 3px; background: #222a55; }
.pure { position: absolute; inset-inline: 0; border-top: 1px solid #6e6550; }

.pure span {
  position: absolute;
  right: 0.2rem;
  bottom: 0.75rem;
  color: var(--dim);
  font-size: 0.68rem;
}

.pure span::before { content: "— "; color: var(--gold); }

.column { position: relative; flex: 1; }

.column i {
  position: absolute;
  left: 50%;
  width: 5px;
  height: 5px;
  translate: -50% 50%;
  border-radius: 50%;
  background: var(--ivory);
}

.column b {
  position: absolute;
  top: calc(100% + 3px);
  left: 50%;
  translate: -50%;
  color: var(--dim);
  font-size: 0.7rem;
  font-weight: 400;
}

.flawed i { border: 1px solid var(--alarm); background: none; }
.current i { width: 10px; height: 10px; background: var(--gold); }

.asked {
  --mark: var(--gold);
  background: linear-gradient(var(--mark) 0 0) center / 2px 110% no-repeat;
}

.asked.flawed { --mark: var(--alarm); }

.asked b {
  padding: 0 0.45rem;
  border-radius: 1rem;
  background: var(--mark);
  color: var(--ink);
  font-weight: 700;
}

@media (max-width: 60rem) {
  .tuner { grid-template-columns: auto minmax(0, 1fr); gap: 0.4rem 0.75rem; }
  .slider { grid-column: 1 / -1; }
  .landmarks { display: flex; width: 100%; }
  .landmarks :global(button) { flex: 1; min-width: 0; }
}

@media (max-width: 40rem) {
  .tuner { padding: 0.5rem 0.7rem; }
  .landmarks { grid-area: 2 / 1 / 3 / -1; }
  .slider { grid-area: 1 / 2; }
  .count { gap: 0; }
  .count strong { font-size: 2.1rem; }
  .count span { width: 3.4rem; font-size: 0.65rem; line-height: 1.1; text-align: center; }
  .column i { width: 3px; height: 3px; }
  .current i { width: 8px; height: 8px; }
  .column:not(.asked) b, .pure span { display: none; }
  .remarks p { font-size: 0.8rem; line-height: 1.35; }
}
