.lesson { display: grid; gap: 0.5rem; }
.briefing h2 { outline: none; }
.briefing p { margin-top: 0.3rem; color: var(--glass-edge); font-size: 0.75rem; font-weight: 700; letter-spacing: 0.04em; }
.up-next { flex-basis: 100%; }
.up-next small { display: block; color: var(--faded-ink); }

.skills { display: grid; grid-template-columns: repeat(auto-fit, minmax(min(21rem, 100%), 1fr)); gap: 0.75rem 1.25rem; }
.skill { display: flex; align-items: center; justify-content: space-between; gap: 0.5rem; padding: 0.75rem 1rem; border: 1px solid var(--rule); border-radius: var(--radius); }
.skill.current { background: var(--paper); border-color: var(--glass-edge); }
h3 { margin: 0; font: 600 1.1rem var(--font-heading); }
.tally { margin: 0.15rem 0; color: var(--faded-ink); font-size: 0.85rem; }

.ladder { display: flex; gap: 0.15rem; margin: 0; padding: 0; list-style: none; }
.ladder li { display: grid; justify-items: center; margin: 0; padding: 0.3rem 0.25rem 0.15rem; border-radius: var(--radius); color: var(--faded-ink); font-size: 0.75rem; }
.ladder .passed { background: #d5e4d8; color: var(--glass-edge); }
.ladder [aria-current="step"] { background: var(--glass-edge); color: var(--paper); }
.ladder svg { width: 1.8rem; }
.ladder rect { fill: currentColor; opacity: 0.3; }
.ladder path { stroke: currentColor; stroke-width: 1.5; stroke-linecap: round; }
