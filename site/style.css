/* What several views share. A view's own styles are in the .css file beside it, in src/. */
@import "stet/look";

/* The build works out the page's colors from this one. `stet doc PAGE-PARTS.look` has the other settings, and the classes. */
@palette { color: #b83a2b; gray: warm }

:root {
  --radius: 0.75rem;
  --font-heading: "Iowan Old Style", "Palatino Linotype", Palatino, Georgia, serif;
  --gold: #f2b632;
  --paper: light-dark(#fbf5ea, #1b1715);
}

/* Each act has one color, on its cards and on its fans. */
.act-juggling { --act: #c9560f }
.act-music { --act: #13797f }
.act-magic { --act: #7446bd }

body { background: var(--paper) }

/* Any heading or sentence may have a name in it that's one long word. */
h1, h2, h3, p { overflow-wrap: anywhere }

/* A data table in this wraps its names and headings, where it would otherwise cut them. */
.whole-names {
  & table { table-layout: auto; min-width: 0 !important }
  & th button { height: auto; min-height: 2rem; text-align: inherit }
  & th, & th * { white-space: normal }
  & td.wrap { overflow-wrap: anywhere }
}

/* The top bar is a shop's awning. */
.shell > header { border: 0 }
.shell > header::after {
  content: "";
  position: absolute;
  inset: 100% 0 auto;
  height: 12px;
  background: repeating-linear-gradient(90deg, #c8402f 0 28px, #f3dfbd 28px 56px);
  mask: radial-gradient(14px 12px at 50% 0, #000 96%, transparent) 0 0 / 28px 12px;
}
.brand { font: 700 1.25rem var(--font-heading) }
.top-hat { width: 2rem; height: 2rem }
.account-link { display: flex; gap: 0.5rem; align-items: center; color: inherit; text-decoration: none }
.account-link .wide-only { max-width: 30vw; overflow: hidden; text-overflow: ellipsis; white-space: nowrap }
.card > h2 { margin: 0 }

/* An invitation, or an error. */
.notice > * { align-self: center }
.notice { width: 100%; max-width: 32rem; margin-inline: auto; text-align: center }
.notice .top-hat { width: 5rem; height: 5rem }

.coin {
  display: inline-grid;
  place-items: center;
  min-width: 1.7em;
  height: 1.7em;
  padding-inline: 0.3em;
  border-radius: 1em;
  background: var(--gold);
  box-shadow: inset 0 0 0 2px #ffd978, 0 0 0 1px #a86f0c;
  color: #402a00;
  font-weight: 700;
  line-height: 1;
}
.day-banner { display: flex; gap: 1rem; align-items: center; justify-content: space-between; padding: 0.6rem 1rem; border-color: var(--gold) }
.day-banner > * { margin: 0 }
.day-banner > :last-child { flex: none }

/* Signing in. */
.sign-in { width: 100%; max-width: 24rem; margin-inline: auto }
.signed-out { visibility: hidden }
.sign-in-again { width: 26rem; border: 0; background: none; box-shadow: none }
.sign-in-again[open] { display: grid; gap: 1rem }
.sign-in-again > .row { order: -1 }
.sign-in-again::backdrop { background: var(--background) }
fieldset[name=code] { display: contents }

/* Pointing at a card lifts the fans that it would draw, and fades those that it would send away. */
@media (hover: hover) {
  .main-column:has(.act-card.act-juggling:is(:hover, :focus-visible)) .waiting.act-juggling .body,
  .main-column:has(.act-card.act-music:is(:hover, :focus-visible)) .waiting.act-music .body,
  .main-column:has(.act-card.act-magic:is(:hover, :focus-visible)) .waiting.act-magic .body {
    translate: 0 -0.6rem;
    filter: drop-shadow(0 0 2px #fff) drop-shadow(0 0 7px var(--gold));
  }

  .main-column:has(.act-card.act-juggling:is(:hover, :focus-visible)) .tired-of-juggling .body,
  .main-column:has(.act-card.act-music:is(:hover, :focus-visible)) .tired-of-music .body,
  .main-column:has(.act-card.act-magic:is(:hover, :focus-visible)) .tired-of-magic .body {
    opacity: 0.4;
    filter: grayscale(1);
  }
}
