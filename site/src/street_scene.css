.street { overflow: hidden; border-radius: 1rem; box-shadow: 0 0 0 1px var(--border); color: #2d2420 }
section { position: relative }
h2 { position: absolute; z-index: 1; inset: 0.6rem auto auto 0.6rem; margin: 0; padding: 0.2rem 0.7rem; border-radius: 1rem; background: #fffdf7e6; color: inherit; font-size: 0.875rem }
.crowd { margin-inline-start: 0.5rem; font-weight: 400 }
ul { position: relative; display: flex; justify-content: center; margin: 0; list-style: none }

.line { --figure-width: min(4.25rem, 12.5vw); gap: min(2.5rem, 3vw); padding: 4.75rem 0.5rem 0.6rem; border-bottom: 6px solid #a8967e; background: linear-gradient(transparent calc(100% - 1.9rem), #e3d5bf 0) }

/* The cobbles are two offset rows of stones, and the ring is chalked on them. */
.square {
  padding: 1.5rem 1rem 0.75rem;
  background:
    radial-gradient(ellipse 17px 9px at 20px 11px, #0000000d 92%, transparent) 0 0 / 40px 44px,
    radial-gradient(ellipse 17px 9px at 20px 11px, #ffffff24 92%, transparent) 20px 22px / 40px 44px,
    #c9b79c;
}
.ring { --figure-width: min(3.75rem, 12vw); flex-wrap: wrap; align-content: center; gap: 0.5rem 0.6rem; min-height: 10rem; padding: 1.25rem 2rem 0.75rem; border: 3px dashed #fffdf7cc; border-radius: 5rem; background: #fff3 }
.ring:has(> :global(:nth-child(12))) { --figure-width: min(3rem, 11vw); row-gap: 0.25rem; padding-block: 0.9rem 0.4rem }
.nobody { position: absolute; inset: 50% 3rem auto; max-width: none; margin: 0; text-align: center }

@media (width < 40rem) {
  .line { padding-top: 3.25rem }
  .square { padding: 1.5rem 0.35rem 0.35rem }
  .ring { gap: 0.35rem 0.25rem; min-height: 8.5rem; padding: 1rem 0.25rem 0.5rem; border-radius: 2rem }

  /* A second row in the ring takes its room from the sky, and from everyone's height. */
  .street:has(.ring > :global(:nth-child(6))) {
    & h2 { inset: 0.25rem auto auto 0.35rem; padding-block: 0; font-size: 0.8rem }
    & .line { --figure-width: min(2.5rem, 11vw); gap: 4vw; padding-block: 1.6rem 0.2rem; border-bottom-width: 4px }
    & .square { padding: 0.9rem 0.35rem 0.2rem }
    & .ring { --figure-width: min(2.4rem, 11vw); row-gap: 0.15rem; padding-block: 0.5rem 0.25rem }
    & :global(.purse) { inset-inline-end: -30%; font-size: 0.8rem }
  }
}
