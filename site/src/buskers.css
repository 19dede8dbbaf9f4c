section { padding: 0.75rem }
h2 { padding: 0 0.25rem 0.4rem; font-size: 0.9rem }
ol { display: grid; grid-template-columns: minmax(0, 1fr); margin: 0; padding: 0; list-style: none }
.busker { position: relative; display: flex; gap: 0.6rem; align-items: center; min-height: 3rem; margin: 0; padding: 0.2rem 0.5rem; border-radius: 0.6rem }
.busker[aria-current] { background: var(--warning-soft); box-shadow: inset 0 0 0 2px var(--gold) }
.busker > div { display: grid; flex: 1; min-width: 0; line-height: 1.25 }
strong { overflow: hidden; text-overflow: ellipsis; white-space: nowrap }
.coin { font-size: 1.05rem; animation: pop 0.6s }

@keyframes pop { 40% { scale: 1.5 } }
@media (prefers-reduced-motion: reduce) { .coin { animation: none } }
