.frame { --background: var(--card); padding: 0; overflow: hidden }
.fit-grid { --mark-width: 4.5rem; --mark-height: 1.9rem; margin: 0; padding: 0 }
.fit-grid :global(tr > :first-child) { padding-inline-start: 0.75rem }
.fit-grid :global(td:has(.square)) { padding: 0; border-inline-start: 1px solid var(--border) }

@media screen {
  .fit-grid { max-height: max(24rem, 100dvh - var(--look-bars) - 15rem) }
}

.fit-grid th { padding: 0.6rem 0; vertical-align: top }

.car {
  --car-width: 4.5rem;
  display: grid;
  justify-items: center;
  gap: 0.3rem;
  width: 6.25rem;
  margin-inline: auto;
  color: var(--foreground);
  font-size: 0.78rem;
  line-height: 1.2;
  text-align: center;
  text-decoration: none;
  white-space: normal;
  overflow-wrap: anywhere;
}

.square { display: grid; place-items: center; width: 100%; min-height: 2.9rem; border-radius: 0; cursor: pointer }
.square:hover { background: var(--accent) }
.square:empty::before { content: "·"; color: var(--muted-foreground) }
.square:empty:is(:hover, :focus-visible)::before { content: "+"; font-size: 1.2rem }
.fit-grid :global([aria-expanded] svg) { opacity: 1; visibility: visible }

/* With each count under its sign, a dispute's three sides fit in one square. */
.square :global(.mark:has(> :nth-child(3))) { height: 2.3rem; line-height: 1 }
.square :global(.mark:has(> :nth-child(3)) > span) { flex-direction: column }

@media (width < 40rem) {
  .frame { margin-inline: -1rem; border-inline: 0; border-radius: 0 }
  .fit-grid { zoom: 0.85; max-height: calc(100dvh - var(--look-bars) - 4rem) }
}
