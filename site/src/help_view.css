.guide { width: 42rem; max-width: calc(100vw - 2rem) }
.stack { --gap: 10px }
h2, p { margin: 0 }

.numbers {
  display: grid;
  grid-template-columns: repeat(auto-fit, minmax(8.5rem, 1fr));
  gap: 6px;
  margin: 0;
  padding: 0;
  font-size: 0.8rem;
}

.numbers li { display: grid; margin: 0; padding-left: 8px; border-left: 6px solid var(--rock, var(--support)) }
