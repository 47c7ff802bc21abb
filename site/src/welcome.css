main {
  display: grid;
  grid-template-columns: repeat(auto-fit, minmax(min(22rem, 100%), 1fr));
  align-content: center;
  align-items: center;
  gap: 2rem 3rem;
  max-width: 66rem;
  min-height: 100dvh;
  margin-inline: auto;
  padding: 1.5rem;
}

h1 { font-size: clamp(2rem, 6vw, 3.75rem); line-height: 1.05; color: var(--primary-text) }
.pitch { font-size: 1.15rem }
.street { --car-width: 31%; display: flex; flex-wrap: wrap; justify-content: space-between; margin-top: 1rem }
.street::after { content: ""; width: 100%; height: 8px; background: var(--checker) }
.door > p { text-align: center }
