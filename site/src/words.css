.words { font-family: var(--font-heading); font-size: 1.075rem; line-height: 1.85 }
.words:not([data-layer="room"]) { font-style: italic }

.counterpart { position: relative; color: var(--layer); white-space: nowrap }

.counterpart::before {
  content: attr(data-real);
  position: absolute;
  inset: auto 50% calc(100% - 0.15rem) auto;
  translate: 50%;
  color: var(--room);
  font: 500 0.625rem / 1 var(--font-sans);
  letter-spacing: 0.02em;
}
