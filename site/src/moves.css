.moves { display: grid; gap: 0.6rem; padding: 0.75rem 1rem 1rem; border-radius: 1rem; background: var(--card); box-shadow: 0 0 0 1px var(--border) }
.moves.mine { box-shadow: 0 0 0 3px var(--gold) }
header { display: flex; gap: 0.75rem; align-items: center; justify-content: space-between; min-height: 2rem }
.prompt { margin: 0; font-size: 1.05rem; font-weight: 600 }

.options { display: grid; grid-template-columns: repeat(3, minmax(0, 1fr)) minmax(0, 1.25fr); gap: 0.75rem }
.options > button {
  display: grid;
  grid-template: auto auto 1fr / minmax(0, 1fr);
  gap: 0.1rem;
  height: auto;
  padding: 0.35rem 0.35rem 0.5rem;
  border: 2px solid var(--act);
  border-radius: 0.8rem;
  background: var(--card);
  color: var(--foreground);
  text-align: center;
  opacity: 1;
  transition: translate 0.15s, box-shadow 0.15s;
}
.options > button:enabled { box-shadow: 0 3px 0 var(--act) }
.options > button:enabled:hover { translate: 0 -4px; box-shadow: 0 7px 0 var(--act) }
.options > button:disabled { border-color: var(--border) }
.options > button:disabled .art { opacity: 0.6 }
.hat { --act: #d99a16; margin-inline-start: 0.75rem; width: auto }

.art { display: grid; place-items: center; height: 4.25rem; margin-bottom: 0.25rem; border-radius: 0.5rem; background: repeating-conic-gradient(#ffffff1c 0 15deg, transparent 0 30deg), var(--act); color: #fff }
.hat .art { background: repeating-conic-gradient(#ffffff55 0 15deg, transparent 0 30deg), #f8d57e }
.art > :global(*) { width: 2.6rem; height: 2.6rem }
.hat .art > :global(*) { width: 3.5rem; height: 3.5rem }
strong { font: 700 1.1rem var(--font-heading) }
.forecast { display: grid; grid-template-columns: minmax(0, 1fr); align-content: start; min-height: 2.7em; font-size: 0.85rem; line-height: 1.35; font-weight: 500 }
.hat .forecast > span { overflow: hidden; text-overflow: ellipsis; white-space: nowrap }
.draws { color: var(--success) }
.loses { color: var(--destructive) }
.none { color: var(--muted-foreground) }

/* The cards stay in reach, however large the crowd grows. */
@media (height > 36rem) { .moves { position: sticky; z-index: 2; bottom: 0.4rem } }

@media (width < 40rem) {
  .moves { gap: 0.3rem; padding: 0.35rem 0.5rem 0.6rem }
  .prompt { font-size: 0.8rem; line-height: 1.25 }
  header > :global(.countdown) { font-size: 0.75rem }
  strong { font-size: min(1rem, 4vw) }
  .options { grid-template-columns: repeat(3, minmax(0, 1fr)); gap: 0.5rem }
  .options > button { grid-template: auto 1fr / auto minmax(0, 1fr); align-items: center; padding: 0.25rem }
  .art { width: min(2rem, 8vw); height: 2rem; margin: 0 }
  .art > :global(*) { width: 1.5rem; height: 1.5rem }
  .forecast { grid-column: 1 / -1; font-size: 0.72rem }
  .options > .hat { grid-column: 1 / -1; grid-template: auto / auto auto minmax(0, 1fr); gap: 0.6rem; margin: 0 }
  .hat .art > :global(*) { width: 1.9rem; height: 1.9rem }
  .hat .forecast { grid-column: auto; align-content: center; min-height: 0; font-size: 0.8rem; line-height: 1.25; text-align: end }
}
