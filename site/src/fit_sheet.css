.fit-sheet { --car-width: 8rem; width: min(30rem, 100vw); max-width: none }
.close { position: absolute; inset: 0.75rem 0.75rem auto auto }
h2 { font-family: var(--font-heading); font-size: 1.35rem }
.part { color: var(--foreground); font-size: 1.05rem }
.verdict { color: var(--muted-foreground) }

.outcome { overflow: hidden; border: 1px solid var(--tone-fill); border-radius: var(--radius) }
.outcome h3 { display: flex; align-items: center; gap: 0.4rem; margin: 0; padding: 0.4rem 0.75rem; background: var(--tone-fill); color: var(--tone-ink); font-size: 0.875rem }
.outcome ul { margin: 0; padding: 0; list-style: none }
.outcome li { display: grid; gap: 0.35rem; margin: 0; padding: 0.6rem 0.75rem; overflow-wrap: anywhere }
.outcome li + li { border-top: 1px solid var(--border) }
.outcome p { margin: 0 }
.outcome > :global(figure) { padding: 0.75rem }
