.hold { display: grid; grid-template-columns: minmax(0, 1fr); gap: 0.25rem; padding-top: 0.75rem; border-top: 1px solid var(--border); overflow-wrap: anywhere }
p { margin: 0 }
.misfit { display: flex; gap: 0.5rem; margin-block: 0.25rem; padding: 0.5rem 0.75rem; border-radius: var(--radius); background: var(--tone-fill); color: var(--tone-ink); font-weight: 600; text-align: start; white-space: normal; cursor: pointer }
.row { margin-top: 0.25rem }
