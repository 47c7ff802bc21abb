figure { display: grid; gap: 0.75rem; margin: 0; overflow-wrap: anywhere }
figcaption { color: var(--muted-foreground); font-size: 0.85rem }

.drawing { --car-width: 4.5rem; display: grid; grid-template-columns: 4.75rem 1fr minmax(0, 7rem) 1fr 4.75rem; font-size: 0.75rem; line-height: 1.2; text-align: center }
.drawing > :global(.wires) { min-width: 1.25rem }

/* The empty first row balances the name, so that the lines meet the car itself. */
.car { display: grid; grid-template-rows: 1fr auto 1fr; justify-items: center; gap: 0.25rem }
.car::before { content: "" }

ul { display: grid; grid-auto-rows: 1fr; margin: 0; padding: 0; list-style: none }
li { display: grid; place-items: center; margin: 3px 0; padding: 0.35rem 0.25rem; border-radius: 6px; background: var(--tone-fill); color: var(--tone-ink) }
li :global(.part-name > small) { color: inherit; font-size: inherit }
li.tone-lead { border: 1.5px dashed var(--tone-line) }
