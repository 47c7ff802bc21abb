.name { display: grid; grid-template-columns: 6rem 1fr; gap: 0.75rem }
.paints { --car-width: 5.5rem; display: flex; flex-flow: row wrap; align-items: center; gap: 0.5rem }
.paints input { appearance: none; width: 1.75rem; height: 1.75rem; border: 1px solid #0003; border-radius: 50% }
.paints input:checked { box-shadow: 0 0 0 2px var(--card), 0 0 0 4px var(--foreground) }
