.wires { position: relative }
svg { position: absolute; inset: 0; width: 100%; height: 100%; overflow: visible }
.wire { fill: none; stroke: var(--tone-line); stroke-width: var(--wire-width, 2); stroke-linecap: round; vector-effect: non-scaling-stroke }
.wire.tone-lead { stroke-dasharray: 4 6 }
