.welcome {
  display: grid;
  grid-template: "title entrance" auto "rules entrance" auto / minmax(0, 1fr) 24rem;
  gap: 1.5rem 4rem;
  align-content: center;
  max-width: 66rem;
  min-height: 100dvh;
  margin-inline: auto;
  padding: 4rem 1rem 2rem;
}
.welcome::before {
  content: "";
  position: absolute;
  inset: 0 0 auto;
  height: 52px;
  background: repeating-linear-gradient(90deg, #c8402f 0 56px, #f3dfbd 56px 112px);
  mask: linear-gradient(#000 0 0) 0 0 / 100% 29px no-repeat, radial-gradient(28px 24px at 50% 0, #000 97%, transparent) 0 28px / 56px 24px repeat-x;
}
header { grid-area: title; display: grid; grid-template-columns: 4.5rem 1fr; gap: 0.5rem 1rem; align-items: center }
header :global(.top-hat) { width: 4.5rem; height: 4.5rem }
h1 { margin: 0; font-size: clamp(2.2rem, 6vw, 3.5rem) }
header p { margin: 0; grid-column: 1 / -1; font-size: 1.15rem }
.entrance { grid-area: entrance; align-self: center }
section { grid-area: rules }

@media (width < 52rem) { .welcome { grid-template: "title" "entrance" "rules" / minmax(0, 1fr) } }
