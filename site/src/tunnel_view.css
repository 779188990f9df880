.bore { fill: #0d1217; shape-rendering: crispEdges }
.lining { fill: var(--support); stroke: #0d1217; stroke-width: 0.8 }
.support-class { fill: var(--on-support); font-size: 9px; font-weight: 700; text-anchor: middle; user-select: none }
.planned { fill: #ffc233; fill-opacity: 0.2; stroke: var(--foreground); stroke-dasharray: 3 3 }
