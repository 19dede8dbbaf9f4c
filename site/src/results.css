.results { box-shadow: 0 0 0 3px var(--gold) }
header :global(.top-hat) { width: 3.5rem; height: 3.5rem }
hgroup { flex: 1 1 14rem; min-width: 0 }
h2 { font: 700 1.6rem var(--font-heading) }

/* A phone has room for just the place, the name and the total. */
@media (width < 40rem) {
  .results :global(table) { width: 100% !important; min-width: 0 !important; table-layout: fixed }
  .results :global(:is(col, th, td):is(:nth-child(3), :nth-child(4), :nth-child(5))) { display: none }
  .results :global(th:not(:nth-child(2))) { width: 4.5rem }
}
