.curtain { animation: appear 1.2s }

.curtain.he_admitted, .curtain.both_admitted {
  border-color: var(--room);
  background: radial-gradient(circle at top, #5a4029, var(--panel) 75%);
}

.epilogue { font: 1.075rem / 1.45 var(--font-heading) }
.verdict { color: var(--room); font-size: 0.85rem }

/* On a phone, the ending comes straight after his last words. */
@media (max-width: 56rem) {
  .curtain { order: -1 }
}

@keyframes appear { from { opacity: 0 } }
