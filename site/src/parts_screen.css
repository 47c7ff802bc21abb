.lists { display: flex; flex-wrap: wrap; align-items: start; gap: 1.5rem }
.lists > .parts { flex: 100 1 36rem; min-width: 0 }
.lists > :global(aside) { flex: 1 1 20rem; min-width: 0 }
small { display: block; overflow-wrap: anywhere }
.owner { margin-top: 0.25rem }
.owner > .note { display: block }
