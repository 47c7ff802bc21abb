main { max-width: 48rem }
.choices { display: grid; grid-template-columns: repeat(auto-fit, minmax(min(14rem, 100%), 1fr)); gap: 0.75rem }
.choices label { grid-template-columns: minmax(0, 1fr); margin: 0 }
.card { display: flex; flex-direction: column; gap: 0; padding: 0; overflow: hidden }
h2 { margin: 0; padding: 0.6rem 1rem; background: var(--tone-fill); color: var(--tone-ink); font-size: 1rem }
hgroup { margin: 0; padding: 0.6rem 1rem; background: var(--muted) }
hgroup > h2 { padding: 0 }
article { display: grid; grid-template-columns: minmax(0, 1fr); overflow-wrap: anywhere }
article + article { border-top: 1px solid var(--border) }
article p { margin: 0 }
article > p, .offer { padding: 0 1rem 0.6rem; font-size: 0.9rem }
.fit-row { flex-wrap: wrap; gap: 0.25rem 0.75rem; margin: 0; padding-inline: 1rem }
.support { color: var(--primary-text); font-size: 0.85rem; white-space: normal }
.offer { display: flex; align-items: center; justify-content: space-between; gap: 0.75rem }
.offer > button { flex: none }
