.results { box-shadow: 0 0 0 3px var(--gold) }
header :global(.top-hat) { width: 3.5rem; height: 3.5rem }
hgroup { flex: 1 1 14rem; min-width: 0; overflow-wrap: anywhere }
h2 { font: 700 1.6rem var(--font-heading) }
