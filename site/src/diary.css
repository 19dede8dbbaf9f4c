section { padding: 0.75rem 0.5rem 0.75rem 1rem }
h2 { padding-bottom: 0.5rem; font-size: 0.9rem }
.diary { display: grid; gap: 0.5rem; max-height: 8.25rem; margin: 0; padding: 0 0.5rem 0 0; overflow-y: auto; list-style: none; font-size: 0.85rem }
li, .caption { display: flex; gap: 0.5rem; margin: 0 }
p { min-width: 0; max-width: none; margin: 0; line-height: 1.35 }
.sign { display: grid; flex: none; place-items: center; width: 1.5rem; height: 1.5rem; border-radius: 0.4rem; background: var(--act, #f8d57e); color: #fff }
.sign > :global(*) { width: 1.05rem; height: 1.05rem }

.caption { align-items: center; justify-content: center; padding: 0.4rem 0.75rem; background: #fffdf7; animation: flash 1.2s }
.caption.takings { background: #fbe3a1; font-weight: 600 }
@keyframes flash { from { background: var(--gold) } }
