.names { display: grid; grid-template-columns: 1fr 1fr; gap: 0.6rem 1.25rem }
label { color: var(--layer) }
.refusal { margin: 0.25rem 0 0; color: var(--hurt); font-size: 0.82rem }
.refusal:empty { margin: 0 }
.note { color: var(--faint); font-size: 0.82rem }

.whos-who :global(table) { width: 100% !important; min-width: 0 !important; table-layout: fixed }
.whos-who :global(td) { height: auto; min-width: 0; padding: 0.3rem 0.5rem 0.3rem 0; overflow-wrap: anywhere; white-space: pre-wrap }
.whos-who :global(th) { min-width: 0; padding-inline: 0 }
.whos-who :global(td:nth-child(1)) { color: var(--room) }
.whos-who :global(td:nth-child(2)) { color: var(--wood) }
.whos-who :global(td:nth-child(3)) { color: var(--pantry) }

@media (max-width: 36rem) {
  .names { grid-template-columns: 1fr }
}

@media (max-width: 26rem) {
  .whos-who :global(td) { padding-right: 0.25rem; font-size: 0.8rem }
}
