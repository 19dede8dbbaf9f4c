.steps { display: grid; gap: 1.1rem; padding: 0; list-style: none }
.steps > li { display: grid; grid-template-columns: 4.5rem minmax(0, 1fr); gap: 1rem; align-items: center; margin: 0 }
.picture { --figure-width: 3.5rem; display: grid; place-items: center }
.picture ul { margin: 0; padding: 0; list-style: none }
.picture > :global(svg) { width: 3rem; height: 3rem; color: #d99a16 }
.picture > :global(.top-hat) { width: 4rem; height: 4rem }
h3 { font: 700 1.15rem var(--font-heading) }
p { margin: 0.2rem 0 0 }
.rules { width: 36rem }
h2:focus { outline: 0 }
