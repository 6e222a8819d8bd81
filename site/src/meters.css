.meters {
  display: grid;
  gap: 0.35rem;
  padding: 0.7rem 0.9rem;
  border-radius: var(--radius);
  background: var(--panel);
}

.heading { display: flex; flex-wrap: wrap; align-items: baseline; justify-content: space-between; gap: 0 1rem }
h2 { margin: 0; font-size: 1.05rem }
.time { color: var(--faint); font-size: 0.8rem }

.steps { display: grid; grid-template-columns: repeat(3, 1fr); margin: 0 0 0.25rem; padding: 0; list-style: none }

.steps li {
  display: flex;
  align-items: center;
  justify-content: center;
  gap: 0.25rem;
  margin: 0 -0.3rem 0 0;
  padding: 0.3rem 0;
  background: var(--raised);
  color: var(--faint);
  font-size: 0.85rem;
  font-weight: 600;
  clip-path: polygon(0 0, calc(100% - 0.6rem) 0, 100% 50%, calc(100% - 0.6rem) 100%, 0 100%, 0.6rem 50%);
  transition: background 0.6s, color 0.6s;
}

/* Long names push the steps on to a second row, and keep clear of the arrows' points. */
.steps:has(.named) { display: flex; flex-wrap: wrap; row-gap: 0.2rem }
.steps:has(.named) li { flex: 1; padding-inline: 0.75rem; white-space: pre }

.steps [aria-current] { background: color-mix(in srgb, var(--layer) 22%, var(--panel)); color: var(--layer) }
.steps .made { background: var(--layer); color: var(--night) }

.advice { margin: -0.25rem 0 0.25rem; font-size: 0.82rem }

.gauge { display: grid; grid-template-columns: 6.4rem 1fr 3.2rem; align-items: start; gap: 0.4rem; font-size: 0.85rem; line-height: 1.1 }
.label { display: flex; align-items: center; gap: 0.3rem; white-space: nowrap }
.figure { font-variant-numeric: tabular-nums; font-weight: 600; text-align: end; white-space: nowrap }

.zones { container-type: inline-size; display: flex; gap: 3px; padding-top: 0.15rem }
.zone { --color: var(--layer, #f08a4b); display: flex; flex-basis: 0; flex-wrap: wrap; align-content: start; gap: 2px 3px }
.zone small { flex-basis: 100%; color: var(--color); font-size: 0.66rem; text-align: center; white-space: nowrap; min-width: 0 }

/* A zone is at least as wide as its label, so two names may take only what "Bare hands" leaves. */
.zone .named { min-width: 100%; max-width: calc(50cqw - 2.2rem); overflow-wrap: break-word; white-space: pre-wrap }

.cell {
  flex: 1;
  height: 0.65rem;
  border-radius: 3px;
  background: color-mix(in srgb, var(--color) 14%, transparent);
  transition: background-color 0.4s;
}

.full { background: var(--color) }
.gained { box-shadow: inset 0 0 0 1.5px var(--color) }
.lost { background: repeating-linear-gradient(135deg, var(--color) 0 2px, transparent 2px 5px) }

@media (max-width: 36rem) {
  .meters { padding-inline: 0.6rem }
  .gauge { grid-template-columns: 5.6rem 1fr 2.9rem; gap: 0.25rem; font-size: 0.78rem }
}

@media (max-width: 28rem) {
  .meters:has(.named) .gauge, .gauge:has(.named) { grid-template-columns: 1fr 2.9rem }
  .meters:has(.named) .label, .gauge:has(.named) .label { grid-column: 1 / -1 }
}

@media (max-width: 22rem) {
  .gauge { grid-template-columns: 1fr 2.9rem }
  .label { grid-column: 1 / -1 }
}
