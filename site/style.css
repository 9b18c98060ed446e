@import "stet/look";

@palette { color: #e0a060; gray: warm }

:root {
  --font-heading: "Iowan Old Style", "Palatino Linotype", Palatino, Georgia, serif;
  --sand: #ecd3b4;

  /* The canvas paints the table in this color too. */
  --table: #181412;
}

html, body { margin: 0; background: var(--table); }

.exhibit {
  display: grid;
  grid-template: "title stage" auto "panel stage" minmax(0, 1fr) / 18rem minmax(0, 1fr);
  height: 100dvh;
  background: var(--table);
}

hgroup { grid-area: title; padding: 2rem 0.5rem 0 1.5rem; }
h1 { font: 400 1.75rem/1.1 var(--font-heading); color: var(--sand); }
hgroup p { margin-top: 0.6rem; }

.stage { grid-area: stage; display: grid; grid-template: minmax(0, 1fr) 4.5rem / minmax(0, 1fr); }
canvas { width: 100%; height: 100%; touch-action: none; cursor: crosshair; }

.caption {
  align-self: start;
  margin: 0 1rem;
  font: italic 1.1rem/1.35 var(--font-heading);
  color: var(--sand);
  text-align: center;
  text-wrap: balance;
}

.caption small { display: block; margin-top: 0.15em; font: 0.75em var(--font-sans); color: #f5b640; }

.panel {
  grid-area: panel;
  display: flex;
  flex-direction: column;
  gap: 1.25rem;
  padding: 1.5rem 0.5rem 1.5rem 1.5rem;
  overflow-y: auto;
  counter-reset: step;
}

.panel h2 { margin: 0 0 0.5rem; font: 400 1rem var(--font-heading); color: var(--sand); }
.panel h2::before { counter-increment: step; content: counter(step); margin-right: 0.6rem; opacity: 0.6; }

.choices, .sliders { display: grid; grid-template-columns: 1fr 1fr; gap: 0.4rem; }
.panel button { justify-content: start; min-height: 2.5rem; padding-inline: 0.7rem; }
.choices button[aria-pressed="true"] { background: var(--sand); color: var(--table); }
.choices .sun { border-color: #f5b640; color: #f5b640; }
.choices .sun[aria-pressed="true"]:enabled { background: #f5b640; box-shadow: 0 0 1.2rem #f5b64066; }
.panel .trays button { gap: 0.25rem; padding-inline-end: 0; white-space: nowrap; }
.panel .trays button:last-child { grid-column: span 2; }

.sliders { margin-top: 0.4rem; white-space: nowrap; }
.sliders label, .parent-plates { display: flex; flex: 1; align-items: center; gap: 0.6rem; grid-column: 1 / -1; min-width: 0; }
.sliders input { flex: 1; width: 0; }
.parent-plates span { width: 2ch; font-variant-numeric: tabular-nums; color: var(--sand); }

/* It keeps its row, or the controls under it would jump, and on a phone the tray might turn. */
.parent-plates.unused { visibility: hidden; }

.figures { display: flex; gap: 1.5rem; margin: auto 0 0; }
.figures div { display: block; }
.figures dt { font-size: 0.8rem; color: var(--muted-foreground); }
.figures dd { margin: 0; font-size: 1.3rem; font-variant-numeric: tabular-nums; color: var(--sand); }

/* On a phone the controls go under the tray, in tight rows. */
@media (max-width: 900px) and (orientation: portrait) {
  .exhibit { grid-template: "title" auto "stage" minmax(0, 1fr) "panel" auto / minmax(0, 1fr); }
  hgroup { padding: 0.6rem 0 0; text-align: center; }
  h1 { font-size: 1.3rem; }
  hgroup p, .panel h2, .figures { display: none; }
  .stage { grid-template-rows: minmax(0, 1fr) 3.4rem; }
  .caption { margin-inline: 0.6rem; font-size: 0.82rem; line-height: 1.25; }
  .panel { display: grid; grid-template-columns: 2fr 3fr; grid-auto-flow: dense; gap: 0.4rem; padding: 0 0.6rem 0.6rem; }
  .panel section:not(:has(.sun)) { grid-column: span 2; }
  .choices { grid-template-columns: none; grid-auto-flow: column; grid-auto-columns: minmax(0, 1fr); }
  .panel button { justify-content: center; gap: 0.25rem; padding-inline: 0; font-size: 0.75rem; }

  /* These three share the sun's row, so their words may wrap. */
  .trays { grid-template-columns: 3fr 3fr 4fr; }
  .panel .trays button { padding-block: 0; line-height: 1.15; white-space: normal; }
  .panel .trays button:last-child { grid-column: auto; }

  /* Each slider has a button beside it. */
  .sliders { grid-template: 2rem 2rem / minmax(0, 1fr) 5.2rem; margin-top: 0.375rem; font-size: 0.75rem; }
  .sliders label, .parent-plates { grid-column: 1; font-size: inherit; }
  .its-parent { grid-area: 1 / 2; }
  .sliders button { min-height: 2rem; padding-block: 0; }
}

@media (max-width: 600px) and (orientation: portrait) {
  .trays svg { display: none; }
}

/* The longest captions take a fourth line here. */
@media (max-width: 389px) and (orientation: portrait) {
  .stage { grid-template-rows: minmax(0, 1fr) 4.2rem; }
}

@media (max-height: 819px) and (orientation: landscape) {
  hgroup { padding-top: 0.8rem; }
  .panel { gap: 0.7rem; padding-block: 0.8rem; }
  .panel button { min-height: 2.25rem; }
}

@media (max-height: 719px) and (orientation: landscape) {
  hgroup p { display: none; }
  .caption { font-size: 0.95rem; }
}
