.programme {
  --background: var(--panel);
  --card: var(--panel);
  --popover: var(--panel);
  width: min(42rem, 100vw - 1.5rem);
  max-width: none;
  background: var(--panel);
  color: var(--ink);
}

h2 { outline: none; font: italic 1.75rem var(--font-heading) }

@media (max-width: 26rem) {
  .programme { padding-inline: 1rem }
}
