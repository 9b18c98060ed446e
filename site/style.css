@import "stet/look";

@palette { color: #e0a060; gray: warm }

:root {
  --font-heading: "Iowan Old Style", "Palatino Linotype", Palatino, Georgia, serif;
  --sand: #ecd3b4;

  /* The canvas paints the table in this color too. */
  --table: #181412;
}

html, body { margin: 0; background: var(--table); }

.exhibit {
  display: grid;
  grid-template: "title stage" auto "panel stage" minmax(0, 1fr) / 18rem minmax(0, 1fr);
  height: 100dvh;
  background: var(--table);
}

hgroup { grid-area: title; padding: 2rem 0.5rem 0 1.5rem; }
h1 { font: 400 1.75rem/1.1 var(--font-heading); color: var(--sand); }
hgroup p { margin-top: 0.6rem; }

.stage { grid-area: stage; display: grid; grid-template: minmax(0, 1fr) 4.2rem / minmax(0, 1fr); }
canvas { width: 100%; height: 100%; touch-action: none; cursor: crosshair; }

.caption {
  margin: 0 1rem;
  font: italic 1.1rem/1.35 var(--font-heading);
  color: var(--sand);
  text-align: center;
  text-wrap: balance;
}

.caption small { display: block; margin-top: 0.15em; font: 0.75em var(--font-sans); color: #f5b640; }

.panel {
  grid-area: panel;
  display: flex;
  flex-direction: column;
  gap: 1.25rem;
  padding: 1.5rem 0.5rem 1.5rem 1.5rem;
  overflow-y: auto;
  counter-reset: step;
}

.panel h2 { margin: 0 0 0.5rem; font: 400 1rem var(--font-heading); color: var(--sand); }
.panel h2::before { counter-increment: step; content: counter(step); margin-right: 0.6rem; opacity: 0.6; }

.choices { display: grid; grid-template-columns: 1fr 1fr; gap: 0.4rem; }
.choices button { justify-content: start; min-height: 2.5rem; padding-inline: 0.7rem; }
.choices button[aria-pressed="true"] { background: var(--sand); color: var(--table); }
.choices .sun { border-color: #f5b640; color: #f5b640; }
.choices .sun[aria-pressed="true"]:enabled { background: #f5b640; box-shadow: 0 0 1.2rem #f5b64066; }
.trays button { gap: 0.25rem; padding-inline-end: 0; white-space: nowrap; }
.trays button:last-child { grid-column: span 2; }

.panel label { display: flex; align-items: center; gap: 0.8rem; margin-top: 0.4rem; white-space: nowrap; }
.panel label.unused { display: none; }
.panel input { flex: 1; }

.figures { display: flex; gap: 1.5rem; margin: auto 0 0; }
.figures div { display: block; }
.figures dt { font-size: 0.8rem; color: var(--muted-foreground); }
.figures dd { margin: 0; font-size: 1.3rem; font-variant-numeric: tabular-nums; color: var(--sand); }

/* On a phone the controls go under the tray, in tight rows. */
@media (max-width: 900px) and (orientation: portrait) {
  .exhibit { grid-template: "title" auto "stage" minmax(0, 1fr) "panel" auto / minmax(0, 1fr); }
  hgroup { padding: 0.6rem 0 0; text-align: center; }
  h1 { font-size: 1.3rem; }
  hgroup p, .panel h2, .figures { display: none; }
  .stage { grid-template-rows: minmax(0, 1fr) 3.4rem; }
  .caption { font-size: 0.82rem; }
  .panel { display: grid; grid-template-columns: 2fr 3fr; grid-auto-flow: dense; gap: 0.4rem; padding: 0 0.6rem 0.6rem; }
  .panel section:not(:has(.sun)) { grid-column: span 2; }
  .choices { grid-template-columns: none; grid-auto-flow: column; grid-auto-columns: minmax(0, 1fr); }
  .choices button { justify-content: center; gap: 0.25rem; padding-inline: 0; font-size: 0.75rem; }

  /* These three share the sun's row, so their words may wrap. */
  .trays { grid-template-columns: 3fr 3fr 4fr; }
  .trays button { padding-block: 0; line-height: 1.15; white-space: normal; }
  .trays button:last-child { grid-column: auto; }

  /* The slider keeps its row, or the canvas would change shape and the tray might turn. */
  .panel label.unused { display: flex; visibility: hidden; }
}

@media (max-width: 600px) and (orientation: portrait) {
  .trays svg { display: none; }
}

@media (max-height: 719px) and (orientation: landscape) {
  hgroup { padding-top: 0.8rem; }
  hgroup p { display: none; }
  .panel { gap: 0.7rem; padding-block: 0.8rem; }
  .caption { font-size: 0.95rem; }
}
