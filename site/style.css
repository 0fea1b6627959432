@import "stet/look";

@palette { color: #145c5c; gray: warm }

:root {
  --font-heading: "Iowan Old Style", "Palatino Linotype", Palatino, Georgia, serif;
  --radius: 6px;
  --desk: #f1e9d8;
  --paper: #fdf8ec;
  --rule: #d5c8ad;
  --ink: #2c1e1c;
  --faded-ink: #685950;
  --glass-edge: #145c5c;
  --right: #2c6b35;
  --wrong: #a8401a;
}

/* picture/paint.stet gives the solids the same colors. */
.tissue-artery { --tissue: rgb(208 62 54); }
.tissue-vein { --tissue: rgb(66 112 190); }
.tissue-duct { --tissue: rgb(104 154 66); }
.tissue-gland { --tissue: rgb(230 168 64); }
.tissue-node { --tissue: rgb(160 104 176); }

html, body { background: var(--desk); color: var(--ink); }
main { display: grid; gap: 1rem; max-width: 104rem; margin: 0 auto; padding: 1rem 1.5rem 2rem; background: none; }

.masthead { display: flex; flex-wrap: wrap; align-items: baseline; gap: 0.25rem 1rem; padding-bottom: 0.6rem; border-bottom: 3px double var(--rule); }
h1, p { margin: 0; }
.masthead h1 { font-size: 1.9rem; font-weight: 600; }
.masthead p { font: italic 1.05rem var(--font-heading); color: var(--faded-ink); }
.masthead .row { margin-left: auto; }
.habit { padding-left: 0.75rem; border-left: 3px solid var(--wrong); font-weight: 600; }

.help { width: 36rem; background: var(--paper); }
.help h2 { outline: none; font: 600 1.4rem var(--font-heading); }
.help h2 + p { color: inherit; }
.help > * + * { margin-top: 0.75rem; }

.bench { display: grid; grid-template-columns: 1fr 1fr 18.5rem; gap: 1.25rem; }
.bench > section { display: flex; flex-direction: column; gap: 0.5rem; min-width: 0; }
.bench h2 { margin: 0; font: 600 1.25rem var(--font-heading); }
.bench h2 em { color: var(--glass-edge); }
.caption { color: var(--faded-ink); font-size: 0.85rem; line-height: 1.35; }
.notes footer { display: flex; flex-wrap: wrap; gap: 0.5rem; margin-top: auto; }
.notes footer .primary { flex: 1; }
.tight { --gap: 0.15rem; }
.plate { background: var(--paper); border: 1px solid var(--rule); box-shadow: 0 2px 10px rgb(80 60 20 / 0.1); }

/* The sheet is drawn the same way for the question and for its answer. */
.sheet { display: block; width: 100%; user-select: none; }
.sheet text { text-anchor: middle; dominant-baseline: central; pointer-events: none; }
.drawable { cursor: crosshair; touch-action: none; }
.drawable:focus:not(:focus-visible) { outline: none; }
.drawable .drawn { cursor: move; }
.face { fill: #eef3e9; stroke: var(--glass-edge); stroke-width: 0.4; }
.rule { stroke: var(--glass-edge); stroke-width: 0.2; opacity: 0.35; }
.top-bar { fill: var(--glass-edge); stroke: var(--glass-edge); stroke-width: 0.4; }
.top-word { font: 700 2.8px var(--font-sans); letter-spacing: 0.5px; fill: var(--paper); }
.invitation { font: italic 4.6px var(--font-heading); fill: var(--faded-ink); }
.drawn { fill: var(--tissue); fill-opacity: 0.25; stroke: var(--tissue); stroke-width: 0.7; }
.shape-label { font: italic 3.5px var(--font-heading); fill: var(--ink); }
.handle { fill: var(--paper); stroke: var(--ink); stroke-width: 0.35; cursor: grab; }
.grip-length { fill: var(--ink); }
.stroke { fill: none; stroke: var(--tissue); stroke-width: 0.7; stroke-linecap: round; stroke-linejoin: round; }

@media (max-width: 62rem) {
  .bench { grid-template-columns: 1fr 1fr; gap: 0.75rem; }

  /* The notes are split up, so that the briefing can come before the pictures. */
  .bench > .notes { display: contents; }
  .notes > * { grid-column: 1 / -1; }
  .notes > .lesson { order: -1; }
}

@media (max-width: 40rem) {
  main { padding: 0.5rem 1rem 2rem; overflow-x: clip; }
  .masthead h1 { font-size: 1.5rem; }
  .masthead p { display: none; }
  .bench { grid-template-columns: 1fr; }
}
