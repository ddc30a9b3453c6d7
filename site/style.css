@import "stet/look";

/* The blue of a front door, on warm plaster. */
@palette { color: #27597f; gray: warm }

:root {
  --radius: 8px;
  --font-size: 15px;
  --font-heading: "Iowan Old Style", "Palatino Linotype", Charter, Georgia, serif;
  --plaster: light-dark(#faf6ef, #171513);
  --roof: light-dark(#b9593c, #a5533a);
  --timber: light-dark(#4b3b33, #6b5a50);
}

/* A room has the same color on every screen, by its position. */
.room-0 { --room: #e3a72f }
.room-1 { --room: #5fa372 }
.room-2 { --room: #5b97c9 }
.room-3 { --room: #dc7d78 }
.room-4 { --room: #9d82c9 }
[class*="room-"] { --room-tint: color-mix(in srgb, var(--room) 30%, var(--card)) }
.swatch { display: inline-block; flex: none; width: .75rem; height: .75rem; border-radius: 3px; background: var(--room) }

@media screen { body, .shell { background: var(--plaster) } }
.brand { margin-inline: 0 auto }
h1 { font-size: 2rem }
h2 { font-size: 1.35rem; font-family: var(--font-heading) }
h1, h2, h3, dialog p { overflow-wrap: anywhere }
.alert { max-width: none; overflow-wrap: anywhere }
.one-column { width: 100%; max-width: 44rem; margin-inline: auto }
.centered { text-align: center; justify-items: center }
.side-by-side {
  display: grid;
  grid-template-columns: repeat(auto-fit, minmax(min(18rem, 100%), 24rem));
  gap: 2rem 4rem;
  align-items: center;
  justify-content: center;
  padding-top: 1.5rem;
}

.sign-in { width: 100%; max-width: 24rem; margin-inline: auto }
.sign-in :is(button, .button) { width: 100% }
.signed-out { visibility: hidden }
.sign-in-again { width: 26rem; border: 0; background: none; box-shadow: none }
.sign-in-again[open] { display: grid; gap: 1rem }
.sign-in-again > .row { order: -1 }
.sign-in-again::backdrop { background: var(--background) }
fieldset[name=code] { display: contents }

/* In the result's tables, names wrap, even in a heading or a card's label. Amounts never do. */
.working > section { container-type: inline-size }
.working td:not(.wrap) { white-space: nowrap }
.working :is(p, th, th *, .wrap), .working td::before { white-space: normal; overflow-wrap: anywhere }

/* Here the rows aren't cards. So the type shrinks until five amounts fit side by side. */
@media print, (width > 48rem) {
  .working table { font-size: min(14px, 100cqi / max(3 * var(--amount-length) + 22, var(--least-ems, 0))) }
  .working table:has(th:nth-child(7)) { --least-ems: 50 } /* Seven columns need this, however short the amounts. */
  .working :is(th, td) { min-width: 7em; padding-inline: .5em; font-size: inherit }
  .working th { padding-block: .5em; vertical-align: bottom }
}

/* The last row of the table of rents has the totals. */
tr:has(.together) { --row-background: var(--plaster); font-weight: 600 }

@media print { .screen-only { display: none } }
