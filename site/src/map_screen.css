.sample { width: 2rem; border-top: 2px solid var(--tone-line) }
.sample.tone-lead { border-top-style: dashed }

/* A finger can swipe to the tabs that don't fit, but a mouse can't. */
@media (width >= 40rem) {
  main :global([role=tablist]) { flex-wrap: wrap; row-gap: 0 }
}
