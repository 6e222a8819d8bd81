.words { font-family: var(--font-heading); font-size: 1.075rem; line-height: 1.5 }

/* A fable's lines are spaced out to leave room for the real names. */
.words:not([data-layer="room"]) { font-style: italic; line-height: 1.85 }

/* Unless they're isolated, two right-to-left names that meet are drawn as one run, and change places. */
.counterpart { position: relative; color: var(--layer); white-space: pre; unicode-bidi: isolate }

.counterpart::before {
  content: attr(data-real);
  position: absolute;
  inset: auto 50% calc(100% - 0.15rem) auto;
  translate: 50%;
  color: var(--room);
  font: 500 max(0.625rem, 9px) / 1 var(--font-sans);
  letter-spacing: 0.02em;
}

/* A speaker is set in capitals, but a name that the player gave is shown just as it was typed. */
.named { font-size: 0.82rem; line-height: 1; letter-spacing: normal; text-transform: none }
