section { display: grid; grid-template-columns: minmax(0, 1fr); gap: 0.5rem; padding: 0.75rem 1rem }
h2 { font-size: 0.9rem }

/* A reversed column starts scrolled to its end, and stays there as more is said. */
.remarks { display: flex; flex-direction: column-reverse; max-height: 8rem; overflow-y: auto; font-size: 0.85rem }
p { margin: 0 0 0.25rem; line-height: 1.35 }
form { margin: 0; display: grid; grid-template-columns: minmax(0, 1fr) auto; gap: 0.4rem; align-items: start; max-width: none }
input { width: 100% }
