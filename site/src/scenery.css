.patterns { position: absolute; width: 0; height: 0 }
.grain { fill: none; stroke: #1c1410; stroke-opacity: 0.45; stroke-width: 0.9 }
.drop { fill: #1673e6; stroke: #fff; stroke-width: 0.7 }
.haze { fill: light-dark(#fff, #131c26); fill-opacity: 0.42 }
.stripe { fill: light-dark(#fff, #131c26a0); fill-opacity: 0.8 }

.zenith { stop-color: light-dark(#7fb8e2, #080f1f) }
.horizon { stop-color: light-dark(#e9f3f8, #22344f) }
.sun { fill: light-dark(#fff7d6, #dfe6f0); filter: drop-shadow(0 0 14px #fff7d6) }
.far-range { fill: light-dark(#a9c4db, #1f2d45) }
.near-range { fill: light-dark(#87a7bf, #182438) }
.pine { fill: light-dark(#2f5f4c, #27503f) }
.snow { fill: light-dark(#fff, #c3cfde) }
.ridge { fill: none; stroke: light-dark(#4b5d6b, #8fa1b5); stroke-width: 1.2; stroke-linejoin: round }

.rig { pointer-events: none }
.beam { fill: #ffe9a3; fill-opacity: 0.3 }
.boom { fill: none; stroke: #f0a91b; stroke-width: 2 }
.body { fill: #ffc233 }
.wheel { fill: #111; stroke: #aab; stroke-width: 1 }

@media (prefers-reduced-motion: no-preference) {
  .rig { transition: translate 0.6s ease-out }
}
