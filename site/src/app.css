.page {
  display: grid;
  grid-template-rows: auto minmax(0, 1fr);
  gap: 0.6rem;
  max-width: 92rem;
  height: 100dvh;
  margin: auto;
  padding: 0.6rem 1.25rem 1rem;
  background: var(--night);
  color: var(--ink);
}

header { display: flex; flex-wrap: wrap; align-items: center; gap: 0.25rem 1.5rem }
h1 { margin: 0; font-size: 1.5rem; font-style: italic; font-weight: 500 }
.leaflets { display: flex; margin-inline-start: auto }

.evening {
  display: grid;
  grid-template: minmax(0, 1fr) / minmax(0, 1fr) 30rem;
  gap: 1.25rem;
  height: 100%;
  margin: 0;
  padding: 0;
}

.play, .desk { display: flex; flex-direction: column; min-height: 0 }
.desk { gap: 0.6rem; overflow-y: auto }
