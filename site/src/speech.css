.speech {
  display: grid;
  align-content: start;
  gap: 0.2rem;
  padding: 0.45rem 0.9rem 0.35rem;
  border: 1px solid color-mix(in srgb, var(--layer) 30%, transparent);
  border-radius: 14px;
  background: color-mix(in srgb, var(--layer) 8%, var(--panel));
  text-align: start;
}

.speech:not([data-layer]) { --layer: var(--faint); border-style: dashed; background: none }
.highlighted { border-color: var(--layer); background: color-mix(in srgb, var(--layer) 20%, var(--panel)) }

.cue { display: flex; flex-wrap: wrap; align-items: baseline; gap: 0 0.6rem }
.speaker { color: var(--layer); font-size: 0.7rem; letter-spacing: 0.08em; text-transform: uppercase }
