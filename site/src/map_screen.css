.sample { width: 2rem; border-top: 2px solid var(--tone-line) }
.sample.tone-lead { border-top-style: dashed }
