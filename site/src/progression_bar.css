#progression {
  display: grid;
  grid-template-columns: minmax(0, 1fr);
  gap: 0.35rem;
  padding: 0.45rem 0.6rem 0.35rem;
  border: 1px solid var(--line);
  border-radius: 14px;
  background: var(--panel);
}

.deck { display: flex; align-items: center; gap: 0.4rem; }

/* It's as wide for Stop as for Play, so that the strip stays still. */
.play { width: 5.4rem; }
.play :global(svg) { width: 0.8rem; height: 0.8rem; fill: currentColor; }
.play:not([aria-disabled]) { color: var(--gold); }
.play.playing { background: var(--ivory); color: var(--ink); }

/* It's always this high, and scrolls sideways, so that nothing jumps as chords are kept. */
#strip {
  display: flex;
  flex: 1;
  align-items: center;
  min-width: 0;
  height: 2.9rem;
  overflow: auto hidden;
  border-radius: 9px;
  background: var(--night);
  scrollbar-width: thin;
}

#strip p { margin: 0 0.7rem; color: var(--dim); font-size: 0.85rem; line-height: 1.2; }
ol { display: flex; gap: 0.3rem; margin: 0; padding: 0 0.35rem; list-style: none; }
li { margin: 0; }
.kept { padding-inline: 0.55rem; white-space: nowrap; }
#strip .kept[aria-current] { background: var(--ivory); color: var(--ink); }
#strip .kept[aria-current][aria-pressed="true"] { box-shadow: inset 0 0 0 3px var(--gold); }

.tools {
  display: flex;
  flex-wrap: wrap;
  align-items: center;
  justify-content: space-between;
  gap: 0.35rem 0.5rem;
}
.tool { display: flex; align-items: center; gap: 0.25rem; }
.tool > span { margin-right: 0.25rem; color: var(--dim); font-size: 0.82rem; }

.status-line { display: flex; flex-wrap: wrap; align-items: center; gap: 0.25rem 0.75rem; }
.status-line:focus-visible { outline: 2px solid var(--gold); border-radius: 6px; }
.status-line p { margin: 0; color: var(--dim); font-size: 0.8rem; }
.status-line .trouble { color: var(--alarm); }
.status-line b { color: var(--gold); font-weight: 600; }

@media (max-width: 40rem) {
  .deck { flex-wrap: wrap; }
  .deck > :global(button) { flex: 1; }
  #strip { flex-basis: 100%; }
  .tools > .segmented { display: flex; flex: auto; }
  .tools > .segmented :global(button) { flex: auto; }
}
