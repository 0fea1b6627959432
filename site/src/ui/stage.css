.stage { position: relative; aspect-ratio: 1; cursor: grab; touch-action: pan-y; user-select: none; }
.stage:active { cursor: grabbing; }
canvas, svg { position: absolute; inset: 0; width: 100%; height: 100%; }
svg { pointer-events: none; }

.top-mark, .raised-top { font: 700 8px var(--font-sans); text-anchor: middle; letter-spacing: 0.8px; fill: var(--glass-edge); }
.raised-top rect { fill: var(--paper); stroke: var(--glass-edge); stroke-width: 0.3; }

.sight { fill: var(--glass-edge); }
.sight .shaft { stroke: var(--glass-edge); stroke-width: 1.4; }
.sight .white { fill: var(--paper); }

.tag line { stroke: var(--ink); stroke-width: 0.35; }
.tag circle { fill: var(--ink); stroke: var(--paper); stroke-width: 0.3; }
.tag rect { fill: var(--paper); stroke: var(--tissue); stroke-width: 0.5; }
.tag text { font: italic 5px var(--font-heading); text-anchor: middle; fill: var(--ink); }

.blade { display: grid; grid-template-columns: auto minmax(0, 1fr) auto; align-items: center; gap: 0.6rem; }
.blade button { background: var(--paper); border-color: var(--rule); }
