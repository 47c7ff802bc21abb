.car-picture { width: var(--car-width, 4rem); height: auto; flex: none }
.body { stroke: #0005; stroke-width: 0.8; stroke-linejoin: round }
.glass { fill: #e4f4f6 }
.seam { fill: none }
.trim { fill: #fffaf0; stroke: none }
.lamp { fill: #fff3c4 }
.chrome { stroke: #aab4b8; stroke-width: 3.5; stroke-linecap: round }
.tire { fill: #26282b; stroke: light-dark(transparent, #fff4) }
.hub { fill: #aab4b8; stroke: #fffaf0; stroke-width: 2.5 }
