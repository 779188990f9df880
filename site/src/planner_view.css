.treatments { display: grid; gap: 4px }
.offer { display: grid; grid-template-columns: 132px 1fr; align-items: center; gap: 14px }
.offer p { font-size: 0.8rem; line-height: 1.1 }
.offer:has(:disabled) p { color: var(--muted-foreground) }

.prospect { display: grid; flex: 1; grid-template-columns: 132px 1fr; align-items: center; gap: 14px }
.figures-ahead { display: grid; gap: 4px }

/* These keep room for their longest words, so that the buttons below stay where they are. */
.expected { min-height: 3lh }
.caution { min-height: 2lh; font-size: 0.8rem }
.squeeze { font-size: 0.8rem }

.bar { display: grid; grid-template-columns: 4.2em 1fr 1.4em; align-items: center; gap: 6px; font-size: 0.8rem }
.track { height: 10px; border-radius: 5px; background: var(--secondary) }

.fill {
  display: block;
  height: 100%;
  border: 1px solid var(--input);
  border-radius: 5px;
  background: var(--rock, var(--support));
  transition: width 0.2s;
}

.recommendation { display: grid; grid-template-columns: 1fr auto; align-items: center; gap: 8px }
.recommendation p { font-size: 0.8rem; line-height: 1.1 }
.recommendation strong { white-space: nowrap }

.star { display: inline-flex; margin-right: 4px; vertical-align: -1px; color: light-dark(#8a5200, #ffc233) }
.star :global(svg) { width: 12px; height: 12px; fill: currentColor }

/* In a button's corner, the star moves nothing when it comes and goes. */
button:has(.star) { position: relative }
button .star { position: absolute; top: 2px; right: 2px; margin: 0 }

.controls { display: grid; gap: 10px }
.lengths { display: flex; width: 100% }
.lengths button { flex: 1; padding-inline: 0 }
.classes { display: grid; grid-template-columns: repeat(4, 1fr); gap: 6px }

.classes button {
  display: grid;
  place-content: center;
  justify-items: center;
  gap: 3px;
  padding: 7px 0 5px;
  border: 1px solid var(--border);
  border-radius: var(--radius);
  font-size: 0.78rem;
}

.classes [aria-pressed="true"] { border-color: var(--ring); background: var(--selected); box-shadow: 0 0 0 1px var(--ring) }

/* The look has a chosen button keep its own colors in high contrast, so they have to be the system's. */
@media (forced-colors: active) {
  .classes [aria-pressed="true"] { border-color: Highlight; background: Highlight; color: HighlightText; box-shadow: none }
  .star { color: inherit }

  /* With colors of its own, a newly chosen numeral can be left dark on Chromium's black plate. */
  .numeral { forced-color-adjust: auto }
}

/* On a laptop, the planner is wider and shorter, so that Advance is on the first screen. */
@media (width > 1240px) and (height < 1000px) {
  :global(.desk):has(> .planner) { grid-template-columns: 3fr 4.7fr 4.3fr }
  .panel.planner { gap: 6px }
  .offer { grid-template-columns: 104px 1fr; gap: 10px }
  .prospect { flex: none; grid-template-columns: 80px 1fr; gap: 10px }
  .figures-ahead { gap: 1px }
  .expected, .bar, .caution, .squeeze { font-size: 0.8rem; line-height: 1.2 }
  .expected { min-height: 2lh }
  .caution { min-height: 1lh }
  .controls { grid-template-columns: 1fr 106px; gap: 6px }
  .controls :global(.advance) { flex-direction: column; grid-area: 1 / 2 / span 2; gap: 1px; padding: 0 6px; line-height: 1.2; white-space: normal }
  .classes { gap: 4px }
  .classes button { gap: 1px; padding: 5px 0 3px }
}
