.figure { position: relative; display: grid; justify-items: center; gap: 2px; margin: 0; animation: step-in 0.5s ease-out }
.figure.waiting { animation-name: walk-up }
.body { position: relative; width: var(--figure-width, 4rem); transition: translate 0.2s, opacity 0.2s, filter 0.2s }
.person { display: block; width: 100%; height: auto }
.coat { fill: var(--act) }
.emblem { position: absolute; inset: 47% 32% auto; color: #fff }
.emblem :global(svg) { display: block; width: 100%; height: auto }
.purse { position: absolute; inset: 56% -12% auto auto; font-size: 0.9rem }

.tally { display: flex; gap: 1px; padding: 2px; border-radius: 7px; background: #fffdf7 }
.tally span { display: grid; grid-template-columns: auto auto; gap: 2px; place-content: center; padding: 2px 3px 3px; border-radius: 5px; color: var(--act) }
.tally :global(svg) { grid-column: span 2; width: 13px; height: 13px }
.tally i { width: 5px; height: 5px; margin-inline: auto; border-radius: 50%; box-shadow: inset 0 0 0 1px currentColor }
.tally .times-0 { color: #b3a99b }
.tally .times-2 { background: var(--act); color: #fff }
.times-1 i:first-of-type, .times-2 i { background: currentColor }

@keyframes step-in { from { translate: 0 -5rem; opacity: 0 } }
@keyframes walk-up { from { translate: 4rem 0; opacity: 0 } }
@media (prefers-reduced-motion: reduce) { .figure { animation: none } }
