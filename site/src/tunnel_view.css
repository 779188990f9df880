.bore { fill: #0d1217; shape-rendering: crispEdges }
.sample-bore { fill: light-dark(#0d1217, #3a4654) }
.lining { fill: var(--support); stroke: #0d1217; stroke-width: 0.8 }
.support-class { fill: var(--on-support); font-size: 9px; font-weight: 700; text-anchor: middle; user-select: none }
.planned { fill: #ffc233; fill-opacity: 0.2; stroke: var(--foreground); stroke-dasharray: 3 3 }

.dug { cursor: pointer }
.dug:hover .bore { fill: #2b3743 }
.added, .sample { fill: none; stroke: #ff7a00; stroke-width: 2.5; filter: drop-shadow(0 0 0.7px #000) }
[data-remedy="closed_ring"]:is(.added, .sample) { stroke-width: 6 }
.rubble { fill: #6b5a4c; stroke: #f2453d; stroke-width: 2; stroke-linejoin: round }
.flag path { fill: var(--foreground) }
.flag text { fill: var(--background); font-size: 11px; font-weight: 700; text-anchor: middle }
.lamp { fill: var(--trend) }
.lamps { stroke: #0d1217; stroke-width: 2.5; paint-order: stroke; pointer-events: none }
.overdue { fill: none; stroke: #e89b0c; stroke-width: 1.8 }

@media (prefers-reduced-motion: no-preference) {
  .dug { animation: dig 0.6s ease-out; transform-box: fill-box }
  .lamps .lamp[data-trend="accelerating"] { animation: blink 0.7s infinite alternate }
}

@keyframes dig { from { scale: 0 1 } }
@keyframes blink { to { opacity: 0.45 } }
