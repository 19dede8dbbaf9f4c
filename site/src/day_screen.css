.day { display: grid; gap: 0.75rem; width: 100%; max-width: 78rem; margin-inline: auto; padding: 1.25rem 1rem 1rem; align-content: start }
.day > header { flex-wrap: nowrap; min-width: 0 }
hgroup { display: flex; flex-wrap: wrap; gap: 0 0.75rem; align-items: baseline; min-width: 0 }
hgroup p { margin: 0 }
h1 { min-width: 0; margin: 0; font-size: 1.4rem }
.day-layout { display: grid; grid-template-columns: minmax(0, 1fr) 19rem; gap: 1rem; align-items: start }
.pitch, aside { display: grid; grid-template-columns: minmax(0, 1fr); gap: 0.75rem }

@media (width < 60rem) {
  .day { gap: 0.5rem; padding: 1rem 0.5rem }
  h1 { font-size: 1.15rem }
  .day-layout { grid-template-columns: minmax(0, 1fr); gap: 0.5rem }
  aside { display: contents }
}
