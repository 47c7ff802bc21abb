.cars { display: grid; grid-template-columns: repeat(auto-fill, minmax(15.5rem, 1fr)); gap: 1rem; padding: 0; list-style: none }
.cars > li { --car-width: 11rem; position: relative; display: grid; align-content: start; gap: 0.6rem; margin: 0 }
h2 { margin: 0; font-size: 1.05rem }
.cars > li:hover { border-color: var(--primary) }
.row { --gap: 0.35rem }

/* The link covers its whole card. */
h2 a { color: inherit; text-decoration: none }
h2 a::after { content: ""; position: absolute; inset: 0 }
