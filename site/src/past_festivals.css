h3 { margin: 0; font-size: 1rem }
.winner { display: flex; gap: 0.75rem; align-items: center; justify-content: center; padding: 0.75rem 1rem; border-color: var(--gold); background: var(--warning-soft) }
.winner :global(.top-hat) { flex: none; width: 3rem; height: 3rem }
.winner h2 { min-width: 0; font: 700 1.6rem var(--font-heading) }
