@import "stet/look";

/* The build works out the page's colors from this one. `stet doc PAGE-PARTS.look` has the other settings, and the classes. */
@palette { color: #b83a2b; gray: warm }

:root {
  --radius: 0.75rem;
  --font-heading: "Iowan Old Style", "Palatino Linotype", Palatino, Georgia, serif;
  --gold: #f2b632;
  --paper: light-dark(#fbf5ea, #1b1715);
}

/* Each act has one color, on its cards and on its fans. */
.act-juggling { --act: #c9560f }
.act-music { --act: #13797f }
.act-magic { --act: #7446bd }

body { background: var(--paper) }

/* Any heading or sentence may have a name in it that's one long word. */
h1, h2, h3, p { overflow-wrap: anywhere }

/* A table wraps its names and headings, where a data table would cut them. */
:is(.results, .league, .past-days, .standings) {
  & table { table-layout: auto; min-width: 0 !important }
  & th button { height: auto; min-height: 2rem; text-align: inherit }
  & th, & th * { white-space: normal }
  & td.wrap { overflow-wrap: anywhere }
}
.league td.wrap { min-width: 6rem }

/* On a phone, each name in the league has a line to itself, above its four figures. */
@media (width < 40rem) {
  .league :is(table, thead, tbody) { display: block }
  .league tr { display: grid; grid-template-columns: repeat(3, minmax(0, 1fr)) minmax(4.75rem, 1fr); align-items: end; height: auto; padding-block: 0.3rem; border-bottom: 1px solid var(--border) }
  .league :is(th, td) { width: auto !important; max-width: none; height: auto; padding: 0; border: 0; box-shadow: none }
  .league :is(th, td):first-child { grid-column: 1 / -1 }
  .league td.wrap { font-weight: 600 }
  .league th button { gap: 0.1rem; margin-inline: 0; padding-inline: 0; font-size: 0.75rem }
}

/* Where six days leave no room for a name, it has a line to itself, above its coins. */
.standings { container-type: inline-size }
@container (width < 36rem) {
  .standings :is(table, thead, tbody) { display: block }
  .standings tr { display: flex; flex-wrap: wrap; align-items: center; height: auto; padding-block: 0.2rem; border-bottom: 1px solid var(--border) }
  .standings :is(th, td) { flex: 1 1 2rem; min-width: 0; height: auto; padding: 2px 0; border: 0; box-shadow: none; font-size: 0.8rem; text-align: center }
  .standings th:nth-child(-n + 2) { position: absolute; clip-path: inset(50%) }
  .standings td:first-child { flex: 0 0 1.25rem; text-align: start }
  .standings td.wrap { flex: 0 0 calc(100% - 1.25rem); max-width: none; font-size: 0.9rem; font-weight: 600; text-align: start }
}
.standings td:last-child { font-weight: 700 }

/* The top bar is a shop's awning. */
.shell > header { border: 0 }
.shell > header::after {
  content: "";
  position: absolute;
  inset: 100% 0 auto;
  height: 12px;
  background: repeating-linear-gradient(90deg, #c8402f 0 28px, #f3dfbd 28px 56px);
  mask: radial-gradient(14px 12px at 50% 0, #000 96%, transparent) 0 0 / 28px 12px;
}
.brand { font: 700 1.25rem var(--font-heading) }
.top-hat { width: 2rem; height: 2rem }
.account-link { display: flex; gap: 0.5rem; align-items: center; color: inherit; text-decoration: none }
.account-link .wide-only { max-width: 30vw; overflow: hidden; text-overflow: ellipsis; white-space: nowrap }
.card > h2 { margin: 0 }

/* The first screen, and an invitation. */
.corner-cards { display: grid; grid-template-columns: repeat(auto-fill, minmax(17rem, 1fr)); gap: 1rem; padding: 0; list-style: none }
.corner-cards li { margin: 0 }
.corner-card { display: grid; gap: 0.5rem; justify-items: start; align-content: start; height: 100%; color: inherit; text-decoration: none }
.corner-card:hover { border-color: var(--primary) }
.corner-card > * { margin: 0 }
.corner-card h3 { font: 700 1.3rem var(--font-heading) }
.corner-card .takeover { display: block }
.corner-cards + .columns { margin-top: 2rem }
.notice > * { align-self: center }
.notice { width: 100%; max-width: 32rem; margin-inline: auto; text-align: center }
.notice .top-hat { width: 5rem; height: 5rem }

/* Each of a corner's screens has a top and two columns, and the frame puts the talk under the second. */
.corner-frame { display: grid; align-content: start; align-items: start; width: 100%; margin-inline: auto }
.corner-layout, .day-layout { display: contents }
.corner-frame:has(> .corner-top) { grid-template-columns: minmax(0, 3fr) minmax(0, 2fr); gap: 1.25rem 1rem; max-width: 76rem; padding: 2rem 2.5rem 3rem }
.corner-frame:has(> .day) { grid-template-columns: minmax(0, 1fr) 19rem; gap: 0.75rem 1rem; max-width: 78rem; padding: 1.25rem 1rem 1rem }
@media (width >= 60rem) {
  .corner-frame { grid-template-rows: auto auto 1fr }
  .corner-frame > :first-child { grid-column: 1 / -1 }
  :is(.corner-layout, .day-layout) > :first-child { grid-row: span 2 }
}
@media (width < 60rem) {
  .corner-frame:has(> .corner-top, > .day) { grid-template-columns: minmax(0, 1fr) }
  .corner-frame:has(> .day) { gap: 0.5rem; padding: 1rem 0.5rem }
}
@media (width < 40rem) {
  .corner-frame:has(> .corner-top) { padding: 1.25rem 1rem 3rem }
  .corner-frame:has(> .in-play) { gap: 0.35rem }
}

/* The error page for a day that doesn't exist is drawn in the frame, and needs no talk. */
.corner-frame > main + section { display: none }

/* A corner. */
.corner-top { display: grid; grid-template-columns: minmax(0, 1fr); gap: 1rem }
.corner-top h1 { flex: auto }
@media (width >= 40rem) { .corner-top > header { margin-bottom: 0.5rem } }
.invitation-code { font: 700 1.4rem ui-monospace, monospace; letter-spacing: 0.12em; user-select: all }
.troupe > li { align-items: center; gap: 0.75rem; overflow-wrap: anywhere }
.sit-out { flex-wrap: nowrap; justify-content: space-between }
.sit-out button { flex: none }
.choices { display: grid; max-width: none; grid-template-columns: repeat(auto-fit, minmax(7.5rem, 1fr)); gap: 0.5rem }
.choice { position: relative; display: grid; grid-template-columns: 1fr; gap: 0; padding: 0.6rem 0.75rem; border: 1px solid var(--border); border-radius: var(--radius) }
.choice input { position: absolute; inset: 0; width: 100%; height: 100%; margin: 0; opacity: 0 }
.choice > * { grid-column: 1 }
.choice:has(:checked) { border-color: var(--primary); background: var(--selected); box-shadow: 0 0 0 1px var(--primary); color: var(--foreground); opacity: 1 }
.choice:has(:focus-visible) { outline: 2px solid var(--ring); outline-offset: 2px }

.coin {
  display: inline-grid;
  place-items: center;
  min-width: 1.7em;
  height: 1.7em;
  padding-inline: 0.3em;
  border-radius: 1em;
  background: var(--gold);
  box-shadow: inset 0 0 0 2px #ffd978, 0 0 0 1px #a86f0c;
  color: #402a00;
  font-weight: 700;
  line-height: 1;
}
.day-banner { display: flex; gap: 1rem; align-items: center; justify-content: space-between; padding: 0.6rem 1rem; border-color: var(--gold) }
.day-banner > * { margin: 0 }
.day-banner > :last-child { flex: none }
.countdown { flex: none; font-size: 0.9rem; font-variant-numeric: tabular-nums }

/* Signing in. */
.sign-in { width: 100%; max-width: 24rem; margin-inline: auto }
.signed-out { visibility: hidden }
.sign-in-again { width: 26rem; border: 0; background: none; box-shadow: none }
.sign-in-again[open] { display: grid; gap: 1rem }
.sign-in-again > .row { order: -1 }
.sign-in-again::backdrop { background: var(--background) }
fieldset[name=code] { display: contents }

/* Pointing at a card lifts the fans that it would draw, and fades those that it would send away. */
@media (hover: hover) {
  .pitch:has(.act-card.act-juggling:is(:hover, :focus-visible)) .waiting.act-juggling .body,
  .pitch:has(.act-card.act-music:is(:hover, :focus-visible)) .waiting.act-music .body,
  .pitch:has(.act-card.act-magic:is(:hover, :focus-visible)) .waiting.act-magic .body {
    translate: 0 -0.6rem;
    filter: drop-shadow(0 0 2px #fff) drop-shadow(0 0 7px var(--gold));
  }

  .pitch:has(.act-card.act-juggling:is(:hover, :focus-visible)) .tired-of-juggling .body,
  .pitch:has(.act-card.act-music:is(:hover, :focus-visible)) .tired-of-music .body,
  .pitch:has(.act-card.act-magic:is(:hover, :focus-visible)) .tired-of-magic .body {
    opacity: 0.4;
    filter: grayscale(1);
  }
}
