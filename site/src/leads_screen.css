select { width: auto; max-width: 100% }
.leads { display: grid; grid-template-columns: repeat(auto-fill, minmax(min(22rem, 100%), 1fr)); gap: 1rem }
article { display: flex; flex-direction: column; gap: 1rem }
article > hgroup { margin: 0 }
article > button { align-self: start; margin-top: auto }
h2 { font-size: 1.05rem }
