header { --car-width: 11rem; gap: 0.75rem 1.5rem }
.shelves { columns: 20rem; column-gap: 1rem }
.card { display: block; margin-bottom: 1rem; padding: 0; overflow: hidden; break-inside: avoid }
h2 { display: flex; justify-content: space-between; margin: 0; padding: 0.6rem 1rem; background: var(--tone-fill); color: var(--tone-ink); font-size: 1rem }
.fit-row { padding-inline: 1rem }
