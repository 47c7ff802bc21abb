.with-details { display: flex; flex-wrap: wrap; align-items: start; gap: 1.5rem }
.map { flex: 100 1 34rem; display: grid; grid-template-columns: minmax(0, 16.5rem) minmax(25%, 1fr) minmax(0, 12rem); gap: 0 }
aside { flex: 1 1 17rem; --gap: 0.5rem; position: sticky; top: 5rem }
h2 { font-size: 1.05rem }

.nodes { display: grid; grid-auto-rows: 1fr; align-items: center }
.nodes button { display: flex; align-items: center; gap: 0.25rem 0.6rem; margin-block: 3px; padding: 0.45rem 0.6rem; border: 1px solid transparent; border-radius: var(--radius); line-height: 1.2; overflow-wrap: anywhere; cursor: pointer }
.cars button { --car-width: 5.5rem; justify-content: end; padding-inline-end: 0.25rem; text-align: end }
.parts button { justify-content: start; border-color: var(--border); background: var(--background) }
.nodes button:hover { border-color: var(--primary) }
.nodes button[aria-pressed=true] { border-color: var(--primary); box-shadow: 0 0 0 1px var(--primary) }

/* A line is too thin to press, so each has a wide one over it that can't be seen. */
.reach { fill: none; stroke: transparent; stroke-width: 12; vector-effect: non-scaling-stroke; cursor: pointer }
g:hover, g.chosen { --wire-width: 3.5 }
.has-choice g:not(.chosen) { opacity: 0.15; pointer-events: none }

@media (width < 40rem) {
  .map { padding: 0.5rem; font-size: 0.8rem }
  .cars button { --car-width: 4.5rem; flex-direction: column-reverse; text-align: center }
}
