.cards { display: grid; grid-template-columns: repeat(auto-fill, minmax(min(22rem, 100%), 1fr)); align-items: start; gap: 1rem }
.card { display: grid; grid-template-columns: minmax(0, 1fr); gap: 0.75rem }
.title { display: flex; align-items: start; gap: 0.25rem }
.title > hgroup { flex: 1; min-width: 0 }
.card > *, h3, p, hgroup { margin: 0 }
