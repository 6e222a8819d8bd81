.page {
  display: grid;
  grid-template-rows: auto minmax(0, 1fr);
  gap: 0.6rem;
  max-width: 84rem;
  height: 100dvh;
  margin: auto;
  padding: 0.6rem 1.25rem 1rem;
  background: var(--night);
  color: var(--ink);
  /* A name may have two spaces in a row. */
  white-space: pre-wrap;
}

header { display: flex; flex-wrap: wrap; align-items: center; gap: 0.25rem 1.5rem }
h1 { margin: 0; font-size: 1.5rem; font-style: italic; font-weight: 500 }
.extras { display: flex; margin-inline-start: auto }

.day {
  display: grid;
  grid-template: minmax(0, 1fr) / minmax(0, 1fr) 30rem;
  gap: 1.25rem;
  height: 100%;
  margin: 0;
  padding: 0;
}

.play, .desk { display: flex; flex-direction: column; min-height: 0 }

/* The padding leaves room for a focus ring, which the scrolling box would otherwise cut off. */
.desk { gap: 0.6rem; margin: -4px; padding: 4px; overflow-y: auto }

@media (max-width: 56rem) {
  .page { grid-template: auto 1fr / minmax(0, 1fr); max-width: 44rem; height: auto; min-height: 100dvh; padding: 0.6rem }
  header { gap: 0.1rem 0.75rem }
  h1 { font-size: 1.35rem }
  .day { display: flex; flex-direction: column; gap: 0.6rem }
  .desk { overflow: visible }
}

@media (max-width: 36rem) {
  header { display: grid; grid-template-columns: 1fr auto }
  .extras { grid-area: 1 / 2 }
  .extras span { display: none }
}
