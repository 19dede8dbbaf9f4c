h3 { margin: 0; font-size: 0.9rem }
.orders { display: grid; grid-template-columns: minmax(0, 1fr); gap: 0; margin: 0 }
.orders > div { display: flex; gap: 0.75rem; padding: 0.25rem 0.5rem; border-radius: 0.5rem }
.orders > [aria-current] { background: var(--warning-soft) }
dt { flex: none }
dd { min-width: 0; margin: 0; overflow-wrap: anywhere }
