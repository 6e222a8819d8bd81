.nights { margin: 0; border: 0; box-shadow: none }
.night, .hands { display: inline-flex; align-items: center }
.night { gap: 0.4rem }
.subtitle { color: var(--faint); font: italic 1rem var(--font-heading) }
.hands { color: var(--room) }

@media (max-width: 36rem) {
  .nights { grid-column: 1 / -1 }
  .subtitle { display: none }
}
