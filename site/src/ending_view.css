.debrief { grid-column: span 2; justify-content: space-between }
.verdict { outline: none }
h3 { margin: 0 0 2px; font-size: 1.5rem }
.strips { display: grid; grid-template-columns: auto 1fr; align-items: center; gap: 4px 10px; font-size: 0.8rem }
.strips svg { display: block; width: 100%; border-radius: 4px }

@media (max-width: 1150px) {
  .debrief { grid-column: auto }
}
