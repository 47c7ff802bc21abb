.hold { display: grid; grid-template-columns: minmax(0, 1fr); gap: 0.25rem; padding-top: 0.75rem; border-top: 1px solid var(--border); overflow-wrap: anywhere }
p { margin: 0 }
.alert { display: flex; gap: 0.5rem; text-align: start; white-space: normal; cursor: pointer }
.row { margin-top: 0.25rem }
