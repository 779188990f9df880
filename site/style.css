@import "stet/look";

@palette { color: #0f6f8c; gray: cool }

:root { --font-size: 14px; --radius: 8px }

html, body { background: var(--sidebar) }

/* The colors that the drawings, the legend and the tables share. */
[data-rock="granite"] { --rock: #e39c8a }
[data-rock="gneiss"] { --rock: #dcc07c }
[data-rock="schist"] { --rock: #76ab8b }
[data-rock="fault"] { --rock: #8c6aa8 }

[data-support="spot_bolts"] { --support: #e6edf2; --on-support: #17222b }
[data-support="shotcrete"] { --support: #a9c3d6; --on-support: #17222b }
[data-support="girders"] { --support: #41749c; --on-support: #fff }
[data-support="arches"] { --support: #1d3c63; --on-support: #fff }

[data-trend="accelerating"] { --trend: #f2453d }
[data-trend="not_settling"] { --trend: #e89b0c }
[data-trend="too_early"] { --trend: #8e9ba6 }
[data-trend="settling"] { --trend: #2ba3d4 }
[data-trend="settled"] { --trend: #31b073 }

.console {
  display: grid;
  grid-template-columns: minmax(0, 1fr);
  gap: 12px;
  max-width: 1440px;
  margin: 0 auto;
  padding: 12px 16px 32px;
}

.console > header { display: flex; flex-wrap: wrap; align-items: center; gap: 8px 32px }
.console > header hgroup { flex: 1 1 24rem; gap: 0; margin: 0 }
.console > header hgroup p { margin: 0; font-size: 0.85rem }
.console > header h1 { margin: 0; font-size: 1.35rem; letter-spacing: -0.02em }

.panel {
  min-width: 0;
  padding: 14px 16px;
  border: 1px solid var(--border);
  border-radius: 12px;
  background: var(--card);
}

.panel h2, .figures dt {
  margin: 0;
  color: var(--muted-foreground);
  font-size: 0.7rem;
  font-weight: 600;
  letter-spacing: 0.07em;
  text-transform: uppercase;
}

.panel p { margin: 0 }
.panel > header { display: flex; align-items: center; justify-content: space-between; gap: 8px; min-height: 28px }

.desk { display: grid; grid-template-columns: 3fr 4.2fr 4.8fr; gap: 12px }
.desk > .panel { display: flex; flex-direction: column; gap: 10px }
.desk .empty { flex: 1; align-content: center }

.figures { display: flex; flex-wrap: wrap; gap: 4px 28px; margin: 0 }
.figures dd { margin: 0; font-size: 1.05rem; font-weight: 600; font-variant-numeric: tabular-nums }

.hours { font-weight: 400; opacity: 0.8; white-space: nowrap }

.numeral {
  display: inline-block;
  min-width: 2.2em;
  border: 1px solid var(--input);
  border-radius: 4px;
  background: var(--support);
  color: var(--on-support);
  font-size: 0.75rem;
  font-weight: 700;
  text-align: center;
}

/* The layers of any piece of rock. Their patterns are in scenery.stet. */
svg .color { fill: var(--rock) }
svg .hatching { fill: url(#hatching) }
svg .water { fill: url(#water) }
svg [data-evidence="inferred"] .water { opacity: 0.25 }
[data-rock="granite"] > .grain { fill: url(#granite) }
[data-rock="gneiss"] > .grain { fill: url(#gneiss) }
[data-rock="schist"] > .grain { fill: url(#schist) }
[data-rock="fault"] > .grain { fill: url(#fault) }
.patch { shape-rendering: crispEdges }

/* In their usual corner, the zoom buttons would cover the end of the scale. */
.zoomable-buttons { inset: 8px auto auto 8px }

@media (max-width: 1150px) {
  .desk { grid-template-columns: 1fr 1fr }
}

@media (max-width: 700px) {
  .console { padding-inline: 8px }
  .desk { grid-template-columns: minmax(0, 1fr) }
  .figures { column-gap: 18px }
}
