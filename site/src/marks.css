.mark {
  display: inline-flex;
  flex: none;
  min-width: var(--mark-width, 0);
  height: var(--mark-height, 1.5rem);
  overflow: hidden;
  border-radius: 6px;
  font-size: 0.8rem;
  font-weight: 700;
}

.mark > span {
  display: flex;
  flex: 1;
  align-items: center;
  justify-content: center;
  gap: 2px;
  padding-inline: 4px;
  background: var(--tone-fill);
  color: var(--tone-ink);
}

.mark :global(svg) { width: 0.9rem; height: 0.9rem; stroke-width: 2.75 }
.disputed { box-shadow: 0 0 0 2px var(--foreground) }
.tone-lead { border: 1.5px dashed var(--tone-line) }
