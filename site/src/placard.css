.placard {
  display: flex;
  flex: 1;
  flex-direction: column;
  align-items: center;
  justify-content: center;
  gap: 0.8rem;
  padding: 1.25rem 1.75rem;
  border: 1px solid var(--edge);
  border-radius: var(--radius);
  background: var(--panel);
  text-align: center;
}

h2 { margin: 0; font: italic 2rem / 1.1 var(--font-heading) }
.placard :global(p) { margin: 0 }
.ways { display: flex; flex-wrap: wrap; justify-content: center; gap: 0.5rem }
