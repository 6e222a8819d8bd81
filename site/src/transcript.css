.transcript {
  display: flex;
  flex-direction: column;
  gap: 0.5rem;
  min-height: 0;
  padding: 0.75rem 0.25rem 0.25rem;
  overflow-y: auto;
  scrollbar-color: var(--edge) transparent;
  mask-image: linear-gradient(transparent, black 0.75rem);
}

.prologue { margin: 0; color: var(--faint); font: 1.05rem / 1.45 var(--font-heading) }

.speech {
  display: grid;
  max-width: 88%;
  padding: 0.45rem 0.9rem 0.35rem;
  border: 1px solid color-mix(in srgb, var(--layer) 30%, transparent);
  border-radius: 14px;
  background: color-mix(in srgb, var(--layer) 8%, var(--panel));
}

.daughter { align-self: start; border-top-left-radius: 3px }
.father { align-self: end; border-top-right-radius: 3px }

.admission {
  border-color: var(--layer);
  background: color-mix(in srgb, var(--layer) 20%, var(--panel));
}

.cue { display: flex; flex-wrap: wrap; align-items: baseline; gap: 0 0.6rem; margin-bottom: 0.2rem }
.direction { color: var(--faint); font-size: 0.78rem }

.speaker {
  color: var(--layer);
  font-size: 0.7rem;
  letter-spacing: 0.08em;
  text-transform: uppercase;
}

@media (max-width: 56rem) {
  .transcript { height: 21rem }
  .speech { max-width: 95% }
}
