/* corner_frame.css says where each part goes. */
.top { display: grid; gap: inherit }
.top > header { flex-wrap: nowrap; min-width: 0 }
hgroup { display: flex; flex-wrap: wrap; gap: 0 0.75rem; align-items: baseline; min-width: 0 }
hgroup p { margin: 0 }
h1 { min-width: 0; margin: 0; font-size: 1.4rem }

@media (width >= 60rem) {
  .main-column, .side-column { display: grid; grid-template-columns: minmax(0, 1fr); gap: 0.75rem }

  /* Notices go beside the street, where they don't push it under the hand. */
  .side-column > :global(.day-banner) { flex-direction: column; gap: 0.5rem; align-items: start }
}

@media (width < 60rem) { h1 { font-size: 1.15rem } }

/* On a phone, what's above the street has to leave room for it and the hand, however long a name is. */
@media (width < 40rem) {
  .in-play header { --gap: 0.25rem }
  .in-play hgroup { flex-wrap: nowrap; gap: 0.5rem }
  .in-play hgroup p { flex: none; font-size: 0.8rem }
  .in-play :is(h1, :global(.asker)) { overflow: hidden; text-overflow: ellipsis; white-space: nowrap }
  .in-play :global(.asker) { display: inline-block; max-width: 7rem; vertical-align: bottom }
  .in-play :global(.day-banner) { gap: 0.5rem; padding: 0.2rem 0.35rem 0.2rem 0.6rem; border-radius: var(--radius); font-size: 0.75rem; line-height: 1.25 }
  .in-play :global(.day-banner button) { max-width: 5.5rem; height: auto; min-height: 1.9rem; padding: 0.2rem 0.6rem; font-size: inherit; line-height: inherit; white-space: normal }
}
