.reckoning {
  display: grid;
  grid-template-columns: 1fr 1fr;
  gap: 0.35rem 0.5rem;
  min-height: 0;
  padding: 0.25rem;
  overflow-y: auto;
  scrollbar-color: var(--edge) transparent;
}

.reckoning h2 { grid-column: 1 / -1; margin: 0.4rem 0 0; font: 600 1rem var(--font-heading) }
.reckoning h2 span { margin-inline-start: 0.4rem; color: var(--faint); font-style: italic; font-weight: 400 }

.admission :global(.cue) { flex-wrap: nowrap; align-items: center; justify-content: space-between }
.mark { display: inline-flex; align-items: center; gap: 0.25rem; color: var(--layer); font-size: 0.8rem; font-weight: 600 }

.comfort { display: grid; gap: 0.35rem; padding: 0.7rem 0.9rem; border-radius: var(--radius); background: var(--panel) }
.comfort p { margin: 0; color: var(--faint); font-size: 0.8rem }

.placard.farewell {
  border-color: var(--layer);
  background: radial-gradient(circle at top, color-mix(in srgb, var(--layer) 22%, var(--panel)), var(--panel) 75%);
}

.narration { font: 1.075rem / 1.45 var(--font-heading) }
.last-passage { padding-top: 0.8rem; border-top: 1px solid var(--edge) }
.tally { color: var(--layer); font-size: 0.85rem }

@media (max-width: 36rem) {
  .reckoning { grid-template-columns: 1fr }
  .placard.farewell { padding-inline: 0.9rem }
}
