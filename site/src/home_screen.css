.corner-cards { display: grid; grid-template-columns: repeat(auto-fill, minmax(17rem, 1fr)); gap: 1rem; padding: 0; list-style: none }
.corner-cards li { margin: 0 }
.corner-card { display: grid; gap: 0.5rem; justify-items: start; align-content: start; height: 100%; color: inherit; text-decoration: none }
.corner-card:hover { border-color: var(--primary) }
.corner-card > * { margin: 0 }
.corner-card h3 { font: 700 1.3rem var(--font-heading) }
.corner-card .takeover { display: block }
.corner-cards + .columns { margin-top: 2rem }
