.face { display: block; width: 100%; border-radius: var(--radius) }
.bolt { stroke: #1b242c; stroke-width: 2.2; stroke-linecap: round }
.opening { fill: #0d1217 }
.lining { fill: none; stroke: var(--support); stroke-linejoin: round }
.rails { stroke: #5c6873; stroke-width: 1.5 }
.lamp { fill: #ffe9a3; filter: drop-shadow(0 0 5px #ffc233) }
