[data-signal="hold"] { --signal: var(--destructive); --signal-soft: var(--destructive-soft) }
[data-signal="look"], [data-signal="treat"] { --signal: var(--warning); --signal-soft: var(--warning-soft) }
[data-signal="clear"] { --signal: var(--success); --signal-soft: var(--success-soft) }

.panel.advice { background: linear-gradient(var(--signal-soft), var(--card) 60%) }
.panel.advice[data-signal="hold"] { border-color: var(--signal) }

.signal { display: flex; align-items: center; gap: 7px; color: var(--signal); font-weight: 700 }

.signal::before {
  width: 11px;
  height: 11px;
  border-radius: 50%;
  background: currentColor;
  box-shadow: 0 0 0 4px color-mix(in srgb, currentColor 20%, transparent);
  content: "";
}

.words { display: grid; flex: 1; align-content: start; gap: 6px; min-height: 9.5em }
h3 { margin: 0; font-size: 1.25rem }
.alarm { display: flex; align-items: center; gap: 6px; font-weight: 600 }

.news { margin: 0; padding: 0; color: var(--muted-foreground); font-size: 0.8rem; list-style: none }
.news li { margin: 0; padding: 3px 0; border-top: 1px solid var(--border); line-height: 1.3 }
.news li:first-child { color: var(--foreground); font-weight: 600 }

/* Beside the tall planner, the button goes above the news, where a laptop needn't scroll to it. */
@media (width > 1150px) {
  .words { flex: none; min-height: 14em }
  .news { order: 1 }
}

@media (700px < width <= 1150px) {
  .panel.advice { grid-column: span 2 }
  .words { min-height: 6em }
}
