.labels { display: flex; flex-wrap: wrap; gap: 0.35rem; }
.labels button { flex: 1; padding-inline: 0.5rem; background: var(--paper); border-color: var(--rule); color: var(--ink); }
.labels button[aria-pressed="true"] {
  background: color-mix(in srgb, var(--tissue) 16%, var(--paper));
  border-color: var(--tissue);
  box-shadow: 0 0 0 1.5px var(--tissue);
}
.swatch { flex: none; width: 0.8rem; height: 0.8rem; border-radius: 50%; background: var(--tissue); }

.editor { display: grid; gap: 0.5rem; padding: 0.75rem; border: 1px solid var(--rule); border-radius: var(--radius); background: var(--paper); }
.editor select { width: auto; }
.slider { display: grid; gap: 0.5rem; grid-template-columns: 3.2rem minmax(0, 1fr) 3.2rem; align-items: center; }
.slider output { text-align: end; font-weight: 400; font-variant-numeric: tabular-nums; }

.guide { display: grid; gap: 0.5rem; margin: 0; padding: 0.9rem 0.75rem; border: 1px dashed var(--rule); border-radius: var(--radius); color: var(--faded-ink); }
.guide li { display: flex; align-items: center; gap: 0.75rem; margin: 0; }
.guide svg { flex: none; width: 2.5rem; fill: none; stroke: currentColor; stroke-width: 1.5; stroke-linecap: round; }
