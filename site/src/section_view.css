.cross-section { container-type: inline-size; position: relative; padding: 0; overflow: hidden }
.versions { position: absolute; top: 8px; right: 8px }
.frame { height: 25cqw }
svg { display: block; width: 100% }
text { text-anchor: middle; user-select: none }

.contact { fill: none; stroke: light-dark(#3d4852, #c5d0da); stroke-dasharray: 5 5; stroke-opacity: 0.7 }
.band-label { fill: var(--foreground); font-size: 12px; font-style: italic }
.core { fill: none; stroke: light-dark(#17222b, #e6edf2); stroke-width: 1.2 }
.treatment { stroke: light-dark(#fff, #0d1217); stroke-width: 1.4; paint-order: stroke; pointer-events: none }
[data-treatment="drain"] { fill: light-dark(#00566b, #6ff0ff) }
[data-treatment="grout"] { fill: light-dark(#b0106b, #ff9bd6) }
.tick { stroke: var(--muted-foreground) }
.distance { fill: var(--muted-foreground); font-size: 11px }

.legend {
  display: flex;
  flex-wrap: wrap;
  justify-content: center;
  gap: 4px 14px;
  margin: 0;
  padding: 2px 12px 10px;
  color: var(--muted-foreground);
  font-size: 0.75rem;
  list-style: none;
}

.legend li { display: flex; align-items: center; gap: 5px; margin: 0 }
.legend svg { width: auto; height: 14px; border-radius: 3px }
.legend .tall :global(svg) { width: auto; height: 26px }

@media (prefers-reduced-motion: no-preference) {
  .meter { animation: appear 0.3s backwards }
}

@keyframes appear { from { opacity: 0 } }

@media (max-width: 700px) {
  .frame { height: 75cqw }
  .cross-section:has(.versions) .frame { height: 54cqw }
}
