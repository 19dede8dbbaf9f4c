.day { display: grid; gap: 0.75rem; width: 100%; max-width: 78rem; margin-inline: auto; padding: 1.25rem 1rem 1rem; align-content: start }
.day > header { gap: 0.25rem 0.75rem; min-width: 0 }
h1 { min-width: 0; margin: 0; font-size: 1.4rem; overflow-wrap: anywhere }
.day-layout { display: grid; grid-template-columns: minmax(0, 1fr) 19rem; gap: 1rem; align-items: start }
.pitch, aside { display: grid; grid-template-columns: minmax(0, 1fr); gap: 0.75rem }

@media (width < 60rem) {
  .day { padding-inline: 0.5rem }
  .day-layout { grid-template-columns: minmax(0, 1fr) }
}
