.heading { display: flex; align-items: center }
h3 { flex: 1; margin: 0 6px; font-size: 1rem }
h3 small { color: var(--muted-foreground); font-size: 0.85rem; font-weight: 400 }
.plot { display: flex; flex: 1 }
.figures { justify-content: space-between; column-gap: 12px }
.figures dd { font-size: 0.95rem }
.remedies { display: flex; flex-wrap: wrap; gap: 6px }
.remedies :global(button) { flex: auto; padding-inline: 6px }

.trend {
  padding: 2px 9px;
  border: 1px solid var(--trend);
  border-radius: 1em;
  background: color-mix(in srgb, var(--trend) 20%, transparent);
  font-size: 0.8rem;
  font-weight: 600;
  white-space: nowrap;
}

@media (max-width: 420px) {
  .figures { display: grid; grid-template-columns: 1fr 1fr }
}
