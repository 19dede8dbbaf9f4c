.standings { container-type: inline-size }
.standings :global(td:last-child) { font-weight: 700 }

/* Where six days leave no room for a name, it has a line to itself, above its coins. */
@container (width < 36rem) {
  .standings :global(:is(table, thead, tbody)) { display: block }
  .standings :global(tr) { display: flex; flex-wrap: wrap; align-items: center; height: auto; padding-block: 0.2rem; border-bottom: 1px solid var(--border) }
  .standings :global(:is(th, td)) { flex: 1 1 2rem; min-width: 0; height: auto; padding: 2px 0; border: 0; box-shadow: none; font-size: 0.8rem; text-align: center }
  .standings :global(th:nth-child(-n + 2)) { position: absolute; clip-path: inset(50%) }
  .standings :global(td:first-child) { flex: 0 0 1.25rem; text-align: start }
  .standings :global(td.wrap) { flex: 0 0 calc(100% - 1.25rem); max-width: none; font-size: 0.9rem; font-weight: 600; text-align: start }
}
