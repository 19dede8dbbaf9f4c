section { padding: 0.75rem }
h2 { padding: 0 0.25rem 0.4rem; font-size: 0.9rem }
ol { display: grid; grid-template-columns: minmax(0, 1fr); margin: 0; padding: 0; list-style: none }
.busker { position: relative; display: flex; gap: 0.6rem; align-items: center; min-height: 2.8rem; margin: 0; padding: 0.2rem 0.5rem; border-radius: 0.6rem }
.busker[aria-current] { background: var(--warning-soft); box-shadow: inset 0 0 0 2px var(--gold) }
.busker > div { display: grid; flex: 1; min-width: 0; line-height: 1.25 }
strong { overflow: hidden; text-overflow: ellipsis; white-space: nowrap }

/* Beside the results, there's no street to make room for. */
.final strong { white-space: normal; overflow-wrap: anywhere }

.coin { min-width: 2.1rem; height: 2.1rem; padding-inline: 0.45rem; border-radius: 2rem; font-size: 1rem; animation: pop 0.6s }

/* On a small screen this is a strip above the street, so that the score is always in view. */
@media (width < 60rem) {
  section { padding: 0.2rem }
  h2, .busker > :global(.avatar) { display: none }
  ol { grid-template-columns: repeat(auto-fit, minmax(6.5rem, 1fr)) }
  .busker { flex-direction: row-reverse; gap: 0.35rem; min-height: 2.1rem; padding: 0.15rem 0.35rem; font-size: 0.8rem }
  small { font-size: 0.68rem }
  .coin { min-width: 1.6rem; height: 1.6rem; padding-inline: 0.3rem; font-size: 0.8rem }

  /* Each busker is as wide as their longest word, which goes above their coins if it needs the room. */
  .final { display: flex; flex-wrap: wrap }
  .final .busker { flex: auto; flex-wrap: wrap; justify-content: start; min-width: 0 }
  .final .busker > div { display: block; flex: auto; width: min-content; min-width: 4rem }
  .final strong { display: block; overflow-wrap: break-word }
}

@keyframes pop { 40% { scale: 1.5 } }
@media (prefers-reduced-motion: reduce) { .coin { animation: none } }
