.choices { display: grid; max-width: none; grid-template-columns: repeat(auto-fit, minmax(7.5rem, 1fr)); gap: 0.5rem }
.choice { position: relative; display: grid; grid-template-columns: 1fr; gap: 0; padding: 0.6rem 0.75rem; border: 1px solid var(--border); border-radius: var(--radius) }
.choice input { position: absolute; inset: 0; width: 100%; height: 100%; margin: 0; opacity: 0 }
.choice > * { grid-column: 1 }
.choice:has(:checked) { border-color: var(--primary); background: var(--selected); box-shadow: 0 0 0 1px var(--primary); color: var(--foreground); opacity: 1 }
.choice:has(:focus-visible) { outline: 2px solid var(--ring); outline-offset: 2px }
