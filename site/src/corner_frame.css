/* Where everything goes on a corner's screens. The chat belongs to the frame and the rest to the
   screen, so the frame is the grid, and takes its measures from the kind that its Screen declares. */
.corner-frame { display: grid; align-content: start; align-items: start; width: 100%; margin-inline: auto }
.screen { display: contents; gap: inherit }  /* Its parts are in the grid, and can inherit the gap. */

.corner-frame:has(> [data-kind=corner]) {
  --columns: minmax(0, 3fr) minmax(0, 2fr);
  gap: 1.25rem 1rem;
  max-width: 76rem;
  padding: 2rem 2.5rem 3rem;
  @media (width < 40rem) { padding: 1.25rem 1rem 3rem }
}

.corner-frame:has(> [data-kind=day]) {
  --columns: minmax(0, 1fr) 19rem;
  gap: 0.75rem 1rem;
  max-width: 78rem;
  padding: 1.25rem 1rem 1rem;
  @media (width < 60rem) { gap: 0.5rem; padding: 1rem 0.5rem }
}

/* During play, a phone needs all the room that it can get for the street and the hand. */
@media (width < 40rem) { .corner-frame:has(> .screen.in-play) { gap: 0.35rem } }

/* The error page for a day that doesn't exist is drawn in the frame with no Screen, and needs no chat. */
.corner-frame:not(:has(> .screen)) > :global(.patter) { display: none }

/* A wide window has two columns. */
@media (width >= 60rem) {
  .corner-frame:has(> .screen) {
    grid-template:
      "top  top " auto
      "main side" auto
      "main chat" 1fr
      / var(--columns);
  }
  .screen > :global(.top) { grid-area: top }
  .screen > :global(.main-column) { grid-area: main }
  .screen > :global(.side-column) { grid-area: side }
  .screen + :global(.patter) { grid-area: chat }
}

/* A narrow one has the same parts one under another, and the chat last. */
@media (width < 60rem) {
  .corner-frame:has(> .screen) { grid-template-columns: minmax(0, 1fr) }

  /* A day mixes its two columns' cards. Those that aren't named here have order 0, and come as they're written. */
  [data-kind=day] > :global(:is(.main-column, .side-column)) { display: contents }
  [data-kind=day] > :global(.top) { order: -3 }                       /* The title comes first, */
  [data-kind=day] > :global(.side-column > .day-banner) { order: -2 } /* then a break or a request to take over, */
  [data-kind=day] :global(.order-of-play) { order: -1 }               /* and then the score, above the street. */
  .in-play :global(.festival) { order: 1 }                            /* This goes last, so that the chat is near the hand. */
}
