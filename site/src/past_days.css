.league :global(td.wrap) { min-width: 6rem }

/* On a phone, each name in the league has a line to itself, above its four figures. */
@media (width < 40rem) {
  .league :global(:is(table, thead, tbody)) { display: block }
  .league :global(tr) { display: grid; grid-template-columns: repeat(3, minmax(0, 1fr)) minmax(4.75rem, 1fr); align-items: end; height: auto; padding-block: 0.3rem; border-bottom: 1px solid var(--border) }
  .league :global(:is(th, td)) { width: auto !important; max-width: none; height: auto; padding: 0; border: 0; box-shadow: none }
  .league :global(:is(th, td):first-child) { grid-column: 1 / -1 }
  .league :global(td.wrap) { font-weight: 600 }
  .league :global(th button) { gap: 0.1rem; margin-inline: 0; padding-inline: 0; font-size: 0.75rem }
}
