.curtain {
  display: flex;
  flex: 1;
  flex-direction: column;
  align-items: center;
  justify-content: center;
  gap: 0.8rem;
  padding: 1.25rem 1.75rem;
  border: 1px solid var(--edge);
  border-radius: var(--radius);
  background: var(--panel);
  text-align: center;
  animation: appear 1.2s;
}

.he_admitted, .both_admitted {
  border-color: var(--room);
  background: radial-gradient(circle at top, #5a4029, var(--panel) 75%);
}

h2 { margin: 0; font: italic 2rem / 1.1 var(--font-heading) }
p { margin: 0 }
.epilogue { font: 1.075rem / 1.45 var(--font-heading) }
.ways { display: flex; flex-wrap: wrap; justify-content: center; gap: 0.5rem }
.verdict { color: var(--room); font-size: 0.85rem }

/* On a phone, the ending comes straight after his last words. */
@media (max-width: 56rem) {
  .curtain { order: -1 }
}

@keyframes appear { from { opacity: 0 } }
