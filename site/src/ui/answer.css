.truth, .pin, .tie { animation: appear 0.6s backwards; }
.wall { fill: color-mix(in srgb, var(--tissue) 50%, var(--paper)); stroke: var(--ink); stroke-width: 0.3; }
.lumen { fill: color-mix(in srgb, var(--tissue) 45%, var(--ink)); }
.tie { stroke: var(--ink); stroke-width: 0.3; stroke-linecap: round; }
.pin circle { fill: var(--paper); stroke: var(--ink); stroke-width: 0.2; }
.pin text { font: 700 2.9px var(--font-sans); fill: var(--ink); }

.attempt { filter: drop-shadow(0 0 0.25px white) drop-shadow(0 0 0.25px white); transition: scale 0.7s ease-in-out, rotate 0.7s ease-in-out; }
.attempt :global(.drawn) { fill: none; stroke-dasharray: 1.6 1; }
.sideways { scale: -1 1; }
.upside-down { scale: 1 -1; }
.half-turn { rotate: 180deg; }
.quarter-counterclockwise { rotate: -90deg; }
.quarter-clockwise { rotate: 90deg; }

.picking .part:not(.picked) { opacity: 0.18; }
.picked .wall { stroke-width: 0.7; }
.picked :global(.drawn) { stroke-width: 1.1; }

.headline { outline: none; color: var(--wrong); }
.headline.perfect { color: var(--right); }
.mirror-note { display: grid; gap: 0.5rem; }

.relationships { display: grid; gap: 0.35rem; }
.relationships button { padding: 0.45rem 0.6rem; border: 1px solid var(--rule); border-radius: var(--radius); background: var(--paper); text-align: start; }
.relationships button[aria-pressed="true"] { border-color: var(--glass-edge); box-shadow: 0 0 0 1.5px var(--glass-edge); }

.remarks { margin: 0; padding: 0; list-style: none; }
.remarks li { display: grid; grid-template-columns: auto 1fr auto; gap: 0.6rem; margin: 0; padding: 0.5rem 0; border-top: 1px solid var(--rule); color: var(--wrong); }
.remarks li.right { color: var(--right); }
.remarks p { color: var(--ink); }
.count { display: grid; place-content: center; width: 1.4rem; height: 1.4rem; border: 2px solid var(--tissue); border-radius: 50%; background: var(--paper); color: var(--ink); font-size: 0.75rem; font-weight: 700; }

@keyframes appear { from { opacity: 0; } }

@media (prefers-reduced-motion: reduce) {
  .attempt { transition: none; }
}
