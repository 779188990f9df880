.grain { stroke: #2a211c; stroke-width: 1.2 }
.water { opacity: 0.55 }

text {
  fill: #17222b;
  stroke: #fff;
  stroke-width: 4;
  stroke-linejoin: round;
  paint-order: stroke;
  font-size: 12px;
  font-weight: 700;
  text-anchor: middle;
}

@media (prefers-reduced-motion: no-preference) {
  .truth { animation: wipe 1.8s ease-in-out }
}

@keyframes wipe {
  from { clip-path: inset(0 100% 0 0) }
  to { clip-path: inset(0) }
}
