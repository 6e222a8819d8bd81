.composer { display: flex; flex: 1; flex-direction: column; gap: 0.6rem }

.voices, .remarks { display: grid; grid-template-columns: repeat(3, 1fr); gap: 0.4rem; outline: none }

.voice, .remark {
  border: 1px solid var(--edge);
  border-radius: var(--radius);
  background: var(--panel);
  color: var(--ink);
  transition: background 0.15s, border-color 0.15s;
}

.voice:hover, .remark:enabled:hover { background: var(--raised) }

.voice {
  display: flex;
  align-items: center;
  gap: 0.5rem;
  padding: 0.25rem;
  border-radius: 2rem;
  font-size: 0.9rem;
  font-weight: 600;
  white-space: nowrap;
}

/* Long names push the voices on to a second row. */
.voices:has(.named) { display: flex; flex-wrap: wrap }
.voices:has(.named) .voice { flex: 1; min-width: auto; padding-right: 0.6rem }
.voice.named { white-space: pre }

.voice[aria-pressed="true"] { border-color: var(--layer); background: var(--layer); color: var(--night) }

.remark {
  display: flex;
  flex-direction: column;
  align-items: start;
  justify-content: space-between;
  gap: 0.12rem;
  padding: 0.4rem 0.55rem 0.25rem;
  border-left: 3px solid var(--tone);
  text-align: start;
}

.warm { --tone: var(--gain) }
.hard { --tone: var(--hurt) }
.owning_up { --tone: #8fc7e8 }
.keepsake { --tone: #e9a3d0 }
.asking { --tone: var(--room) }

.remark[aria-pressed="true"] { border-color: var(--tone); background: color-mix(in srgb, var(--tone) 18%, var(--panel)) }
.remark.daunting { border-style: dashed dashed dashed solid; color: var(--faint) }
.remark.spent { opacity: 0.35 }
.remark.missing { border-style: dashed; background: none; color: var(--faint); opacity: 0.8 }
.remark.spent .title { text-decoration: line-through }
.tone { color: var(--tone); font-size: 0.62rem; line-height: 1; letter-spacing: 0.06em; text-transform: uppercase }
.title { flex: 1; font: 600 0.95rem / 1.15 var(--font-heading) }

.effects { display: flex; flex-wrap: wrap; gap: 0 0.5rem; min-height: 1.2rem; font-size: 0.78rem }
.effect { position: relative; display: inline-flex; align-items: center; gap: 0.1rem; color: var(--gain) }
.effect.loss { color: var(--hurt) }

.rehearsal {
  display: flex;
  flex: 1;
  flex-direction: column;
  gap: 0.4rem;
  margin: 0;
  padding: 0.8rem 0.9rem;
  border: 1px solid color-mix(in srgb, var(--layer, var(--edge)) 45%, transparent);
  border-radius: var(--radius);
  background: var(--panel);
}

.blank { justify-content: center; border-style: dashed; background: none; color: var(--faint); text-align: center }
.welcome p { margin: 0; font: 1rem / 1.35 var(--font-heading) }
.welcome b { color: var(--ink) }

.forecast { margin: auto 0 0; color: var(--hurt); font-size: 0.875rem }
.forecast.heard:not(.wasteful) { color: var(--faint) }
.forecast.admitted { color: var(--room); font-weight: 600 }

.say { height: auto; padding-block: 0.25rem; white-space: pre-wrap }
.say:enabled { background: var(--layer); color: var(--night) }

/* Beside the stage, the keepsakes' row has to fit without pushing the toolbar out of the window. */
@media (min-width: 56.01rem) {
  .composer:has(.keepsake) {
    gap: 0.4rem;

    .remarks { grid-template-columns: repeat(6, 1fr); gap: 0.3rem 0.4rem }
    .remark { grid-column: span 2; padding-block: 0.3rem 0.05rem }
    .remark.keepsake { grid-column: span 3; flex-flow: row wrap; align-items: baseline; row-gap: 0 }
    .keepsake .title { order: -1 }
    .keepsake .effects { flex-basis: 100% }
    .rehearsal { padding-bottom: 0.5rem }
  }
}

@media (max-width: 36rem) {
  .voice { gap: 0.25rem; font-size: 0.76rem }
  .remark { padding-inline: 0.4rem 0.2rem }
  .effects { column-gap: 0.2rem; font-size: 0.7rem }
  .effect { gap: 0 }
  .rehearsal { min-height: 11rem }
}

@media (max-width: 22rem) {
  .voice { line-height: 1.1; text-align: start; white-space: normal }
}
