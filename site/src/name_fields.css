.names { display: grid; grid-template-columns: 1fr 1fr; gap: 0.6rem 1.25rem }
label { color: var(--layer) }
.refusal { margin: 0.25rem 0 0; color: var(--hurt); font-size: 0.82rem }
.refusal:empty { margin: 0 }

@media (max-width: 36rem) {
  .names { grid-template-columns: 1fr }
}
