.chart { display: block; width: 100%; margin-block: auto }
text { fill: var(--muted-foreground); font-size: 11px }
.y-label { text-anchor: end }
.x-label, .now { text-anchor: middle }
.rule { stroke: var(--border) }
.future { fill: var(--secondary); fill-opacity: 0.7 }
.remedy { stroke: var(--warning-mark); stroke-width: 1.5 }
.remedy-label { fill: var(--warning) }
.limit { stroke: var(--destructive); stroke-dasharray: 4 4 }
.limit-label { fill: var(--destructive) }
.course { fill: none; stroke: var(--input) }
.fit { fill: none; stroke: var(--trend); stroke-width: 2.5; stroke-linecap: round }
.reading { fill: var(--foreground); stroke: var(--card) }

@media (max-width: 700px) {
  .chart { overflow: visible }
  text { font-size: 14px }
}
