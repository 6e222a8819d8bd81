.transcript {
  display: flex;
  flex-direction: column;
  gap: 0.5rem;
  min-height: 0;
  padding: 0.75rem 0.25rem 0.25rem;
  overflow-y: auto;
  scrollbar-color: var(--edge) transparent;
  mask-image: linear-gradient(transparent, black 0.75rem);
}

.prologue { margin: 0; color: var(--faint); font: 1.05rem / 1.45 var(--font-heading) }

.speech { max-width: 88% }
.speech.daughter { align-self: start; border-top-left-radius: 3px }
.speech.father { align-self: end; border-top-right-radius: 3px }
.direction { color: var(--faint); font-size: 0.78rem }

@media (max-width: 56rem) {
  .transcript { height: 21rem }
  .speech { max-width: 95% }
}
