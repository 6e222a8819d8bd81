.toolbar { display: flex; flex-wrap: wrap; justify-content: center; gap: 0 0.25rem }

.whisper { display: flex; align-items: center; justify-content: center; gap: 0.5rem }
.whisper:empty { position: absolute }
.whisper p { margin: 0; color: var(--pantry); font: italic 1rem / 1.2 var(--font-heading) }
