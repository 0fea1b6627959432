/* It hangs from the top, so that the counts stay put when fewer cuts are shown. */
:global(.your-habits) { width: 52rem; margin-top: 1rem; padding-top: 0; scroll-padding-top: 4rem; background: var(--paper); }
:global(.your-habits) > :global(* + *) { margin-top: 0.75rem; }
header { position: sticky; top: 0; z-index: 5; padding-block: 1rem 0.5rem; background: var(--paper); }
h2 { margin: 0; outline: none; font: 600 1.4rem var(--font-heading); }
h3 { margin: 0; font: 600 1.1rem var(--font-heading); }
section { display: grid; gap: 0.4rem; outline: none; }

.habits { display: grid; gap: 0.5rem; padding: 0; list-style: none; }
.habits li { margin: 0; padding-left: 0.75rem; border-left: 3px solid var(--wrong); }
.habits b { display: block; }

:global(.your-habits tr) { --row-background: var(--paper); }
:global(.your-habits th) { background: var(--paper); }
.untested { color: var(--faded-ink); font-size: 0.85rem; }
button.made { color: var(--wrong); font-weight: 700; }
button[aria-pressed="true"] { border-color: var(--glass-edge); box-shadow: 0 0 0 1.5px var(--glass-edge); }

.cuts { display: grid; grid-template-columns: repeat(auto-fill, minmax(8rem, 1fr)); gap: 0.9rem 0.75rem; margin: 0; padding: 0; list-style: none; }
.cuts li { display: grid; align-content: start; margin: 0; font-size: 0.85rem; line-height: 1.3; }
.cuts b { color: var(--wrong); }
.cuts .perfect { color: var(--right); }
.cuts small { color: var(--faded-ink); }
.cuts :global(.top-word) { font-size: 7.5px; }
.cuts :global(.drawn) { fill: none; stroke-width: 1.4; stroke-dasharray: 3 1.6; }

@media (max-width: 40rem) {
  :global(.your-habits) { padding-inline: 0.75rem; }
  :global(.your-habits :is(th, td)) { padding-inline: 0.3rem; }
  :global(.your-habits td:first-child) { min-width: 0; }
  :global(.your-habits td) button { padding-inline: 0.35rem; }
}
