form { margin-top: 0.5rem }
.choices { display: grid; grid-template-columns: repeat(3, 1fr); gap: 0.5rem; width: 100% }
.choices > :global(.field-error) { order: 1; grid-column: 1 / -1 }

/* These are large enough for a greasy thumb. */
.choices label {
  position: relative;
  display: flex;
  flex-direction: column;
  align-items: center;
  gap: 0.35rem;
  width: auto;
  margin: 0;
  padding: 0.75rem 0.25rem;
  border: 2px solid var(--tone-fill);
  border-radius: var(--radius);
  color: var(--tone-ink);
  font-weight: 600;
  text-align: center;
}

.choices :global(svg) { width: 1.4rem; height: 1.4rem }
.choices input { position: absolute; inset: 0; width: 100%; height: 100%; opacity: 0; cursor: pointer }
.choices label:has(:checked) { border-color: var(--tone-ink); background: var(--tone-fill) }
.choices label:has(:focus-visible) { outline: 2px solid var(--ring); outline-offset: 2px }
