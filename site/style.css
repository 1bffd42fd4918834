@import "stet/look";

@palette { color: #4f5bd5 }

:root {
  --night: #0c0f20;
  --ink: #101326;
  --panel: #151a33;
  --line: #2b3259;
  --grout: #b99a58;
  --gold: #f0c56a;
  --ivory: #f6f0e1;
  --dim: #a6adcf;
  --alarm: #ff9d8f;
  --font-heading: "Iowan Old Style", "Palatino Linotype", Palatino, Georgia, serif;
}

html, body { background: var(--night); }

.page {
  max-width: 100rem;
  margin-inline: auto;
  padding: 0.75rem 1.5rem 3rem;
  background: var(--night);
  color: var(--ivory);
}

.masthead {
  display: flex;
  flex-wrap: wrap;
  align-items: center;
  justify-content: space-between;
  gap: 0.6rem 1.5rem;
  margin-bottom: 0.75rem;
}

.masthead p { margin: 0; color: var(--dim); }
.masthead h1 { font-size: 1.7rem; font-weight: 600; letter-spacing: 0; }
.masthead h1 em { color: var(--gold); font-weight: 400; }

.page {
  --ring: var(--gold);
  --muted: #222a55;
  --secondary: #222a55;
  --muted-foreground: var(--dim);
  --border: var(--line);
}

.page .segmented button { color: var(--ivory); }
.page .segmented button[aria-disabled] { color: var(--dim); }
.page .segmented button[aria-pressed="true"],
.page button[aria-pressed="true"] {
  border-color: var(--gold);
  background: var(--gold);
  color: var(--ink);
}

.stage {
  display: grid;
  grid-template-columns: minmax(0, 1fr) clamp(18.5rem, 22vw, 23rem);
  gap: 1rem;
  margin-top: 0.75rem;
}

.console { display: grid; align-content: start; gap: 0.6rem; }

.panel {
  padding: 0.4rem 0.9rem 0.8rem;
  border: 1px solid var(--line);
  border-radius: 14px;
  background: var(--panel);
}

.notes {
  display: grid;
  grid-template-columns: minmax(0, 2fr) minmax(0, 3fr);
  gap: 2rem 3rem;
  margin-top: 2rem;
}

.page h2 { font-family: var(--font-heading); font-size: 1.35rem; letter-spacing: 0; }

@media (width > 80rem) and (height < 56rem) {
  .masthead hgroup { display: flex; align-items: baseline; gap: 1rem; }
}

@media (max-width: 64rem) {
  .stage, .notes { grid-template-columns: minmax(0, 1fr); }
}

@media (40rem < width <= 64rem) {
  .panel { display: grid; grid-template-columns: 1fr 1fr; align-items: center; gap: 1.5rem; }
}

@media (max-width: 40rem) {
  .page { padding-inline: 0.75rem; }
  .masthead h1 { font-size: 1.45rem; }
  .masthead p { font-size: 0.85rem; }

  /* The list of sounding notes comes up under the chords' buttons, to be in view with the tiles. */
  .stage { gap: 0.6rem; }
  .console, .panel { display: contents; }
  #progression, .settings, .wheel { order: 1; }
}
