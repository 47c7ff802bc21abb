.cars { display: grid; grid-template-columns: repeat(auto-fill, minmax(15.5rem, 1fr)); gap: 1rem; padding: 0; list-style: none }
.cars > li { --car-width: 11rem; position: relative; display: grid; align-content: start; gap: 0.6rem; margin: 0 }
h2 { margin: 0; font-size: 1.05rem }
