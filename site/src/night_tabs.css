.nights { margin: 0; border: 0; box-shadow: none }
.night, .hands { display: inline-flex; align-items: center }
.night { gap: 0.4rem }
.subtitle { color: var(--faint); font: italic 1rem var(--font-heading) }
.hands { color: var(--room) }

@media (max-width: 44rem) {
  .subtitle { display: none }
}

/* With the hands under their days, all four tabs fit on the narrowest phone. */
@media (max-width: 36rem) {
  .nights { grid-column: 1 / -1 }
  .night { position: relative; margin-bottom: 0.25rem }
  .hands { position: absolute; inset: 100% 0 auto; justify-content: center; margin-top: -0.15rem; font-size: 0.7rem }
}
