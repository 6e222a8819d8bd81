.rules { display: grid; grid-template-columns: auto 1fr; gap: 0.6rem 1.25rem }
.rules dt { color: var(--room); font: 600 1.05rem / 1.3 var(--font-heading) }
.rules dd { margin: 0 }

.keys { display: grid; grid-template: repeat(3, auto) / 1fr 1fr; grid-auto-flow: column; gap: 0 2rem; color: var(--faint) }

@media (max-width: 36rem) {
  .rules { grid-template-columns: 1fr; gap: 0.2rem }
  .rules dd { margin-bottom: 0.5rem }
  .keys { display: none }
}
