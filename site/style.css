@import "stet/look";

/* The build works out the page's colors from this one, which is oiled cherry. */
@palette { color: #9a4a1c; gray: warm }

:root {
  --radius: 0.5rem;
  --font-size: 1rem;
  --font-heading: "Iowan Old Style", "Palatino Linotype", Palatino, Georgia, serif;
}

.brand, h2, h3 { font-family: var(--font-heading) }
.brand { line-height: 1.1 }
h2 { font-size: 1.35rem }
h3 { font-size: 1.15rem }
main.flow > * + * { margin-top: 1.5rem }

/* Any of these may hold a name, and a German one can be wider than a phone. */
main :is(h1, h2, h3, p, li, fieldset) { overflow-wrap: anywhere }

.sign-in { width: 100%; max-width: 24rem; margin-inline: auto }
.signed-out { visibility: hidden }
.sign-in-again { width: 26rem; border: 0; background: none; box-shadow: none }
.sign-in-again[open] { display: grid; gap: 1rem }
.sign-in-again > .row { order: -1 }
.sign-in-again::backdrop { background: var(--background) }
fieldset[name=code] { display: contents }

/* Cards that each begin with a drawing. */
.cards { display: grid; grid-template-columns: repeat(auto-fill, minmax(min(19rem, 100%), 1fr)); gap: 1.25rem; padding: 0; list-style: none }
.cards > .card { position: relative; display: flex; flex-direction: column; gap: 0.5rem; margin: 0 }
.cards > .card > * { margin: 0 }
.cards h2, .cards h3 { font-size: 1.3rem }
.cards .picture { aspect-ratio: 3 / 2; margin-bottom: 0.5rem }
.cards > .card > footer { display: flex; align-items: center; justify-content: space-between; gap: 0.75rem; margin-top: auto; padding-top: 0.5rem }
.badges { display: flex; flex-wrap: wrap; gap: 0.35rem }
.badges .badge { max-width: 100%; white-space: normal }
.price { font-size: 1.15rem; font-weight: 600; font-variant-numeric: tabular-nums; white-space: nowrap }

/* An order on a card of its own, with its drawing at the side. */
.slips { display: grid; gap: 1rem; max-width: 52rem; padding: 0; list-style: none }
.slip { display: grid; grid-template-columns: clamp(4rem, 18%, 9rem) minmax(0, 1fr); align-items: start; gap: 1.25rem; margin: 0 }
.slip > .stack { --gap: 0.75rem }

/* What a person wrote. */
.quote { padding-inline-start: 0.75rem; border-inline-start: 3px solid var(--border); white-space: pre-line; overflow-wrap: anywhere }
.collection { display: flex; gap: 0.5rem; white-space: pre-line; overflow-wrap: anywhere }
.collection svg { flex: none; margin-top: 0.25em; color: var(--primary-text) }

/* A main column with a narrower one beside it, which goes below on a phone. */
.with-aside { display: grid; grid-template-columns: minmax(0, 1fr); align-items: start; gap: 2rem }
@media (min-width: 56rem) { .with-aside { grid-template-columns: minmax(0, 3fr) minmax(0, 2fr) } }

/* A short form whose fields and button share a line. */
.inline-form { display: flex; flex-flow: row wrap; align-items: start; gap: 0.75rem; width: 100%; max-width: none }
.inline-form > div { flex: 1 1 10rem }
.inline-form > p { flex-basis: 100%; max-width: none }
.inline-form > button { align-self: end }
@media (min-width: 40rem) { .inline-form > button { align-self: start; margin-top: 1.85rem } }

.empty { max-width: none; border: 1px dashed var(--border); border-radius: var(--radius) }
dialog form > p { margin-block: 0 }
