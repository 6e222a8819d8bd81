.programme {
  --background: var(--panel);
  --card: var(--panel);
  --popover: var(--panel);
  width: min(42rem, 100vw - 1.5rem);
  max-width: none;
  background: var(--panel);
  color: var(--ink);
}

h2 { outline: none; font: italic 1.75rem var(--font-heading) }

.rules { display: grid; grid-template-columns: auto 1fr; gap: 0.6rem 1.25rem }
.rules dt { color: var(--room); font: 600 1.05rem / 1.3 var(--font-heading) }
.rules dd { margin: 0 }

.note { color: var(--faint); font-size: 0.82rem }

.keys { display: grid; grid-template: repeat(3, auto) / 1fr 1fr; grid-auto-flow: column; gap: 0 2rem; color: var(--faint) }

.programme :global(table) { width: 100% !important; min-width: 0 !important; table-layout: fixed }
.programme :global(td) { height: auto; min-width: 0; padding: 0.3rem 0.5rem 0.3rem 0; overflow-wrap: anywhere; white-space: pre-wrap }
.programme :global(th) { min-width: 0; padding-inline: 0 }
.programme :global(td:nth-child(1)) { color: var(--room) }
.programme :global(td:nth-child(2)) { color: var(--wood) }
.programme :global(td:nth-child(3)) { color: var(--pantry) }

@media (max-width: 36rem) {
  .rules { grid-template-columns: 1fr; gap: 0.2rem }
  .rules dd { margin-bottom: 0.5rem }
  .keys { display: none }
}

@media (max-width: 26rem) {
  .programme { padding-inline: 1rem }
  .programme :global(td) { padding-right: 0.25rem; font-size: 0.8rem }
}
