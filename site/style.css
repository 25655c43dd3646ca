@import "stet/look";

@palette { color: #7b3f6e; gray: warm }

/* On every screen, the reader's own share has one color and their partner's has the other. */
:root {
  --mine: light-dark(#b4502a, #f0a07c);
  --theirs: light-dark(#1c7079, #72c8cf);
  --font-heading: "Iowan Old Style", "Palatino Linotype", Georgia, serif;
  --radius: 0.7rem;
}

.mine { --person: var(--mine) }
.theirs { --person: var(--theirs) }
.avatar:is(.mine, .theirs) { background: var(--person); color: var(--background) }

h1 { font-size: 2rem }
h2 { font: 600 1.35rem var(--font-heading) }
:is(article, dialog form, .figure, .conversation) :is(h2, h3, p) { margin: 0 }
main > hgroup { margin-bottom: 0.75rem }
.shell nav .badge { background: var(--primary); color: var(--primary-foreground) }
.brand { font-family: var(--font-heading); font-size: 1.2rem }
.brand svg { width: 2.1rem; height: 1.4rem }

/* A name can be 40 letters with no space, so whatever may hold one breaks it where it has to. */
h1, h2, h3, p, small, .status, .row > .share, .month-link, .working dt, .split-dialog button, .toasts,
.paid-by, .agreed th:last-child * {
  white-space: normal; overflow-wrap: anywhere;
}
.paid-by { min-width: 6rem; max-width: 10rem }
.agreed th:last-child button { height: auto; min-width: 6rem; max-width: 10rem }

/* Signing in, and the other screens that come before there's a household. */
main.doorstep { max-width: 30rem; padding-top: 8vh }
.doorstep .brand {
  display: flex; gap: 0.5rem; align-items: center; margin-bottom: 1rem;
  font-weight: 600; color: inherit; text-decoration: none;
}
.problem { max-width: 34rem; margin-inline: auto; padding: 12vh 1rem; text-align: center }
.signed-out { visibility: hidden }
.sign-in-again { width: 26rem; border: 0; background: none; box-shadow: none }
.sign-in-again[open] { display: grid; gap: 1rem }
.sign-in-again > .row { order: -1 }
.sign-in-again::backdrop { background: var(--background) }
fieldset[name=code] { display: contents }

/* Purchases */
.titled { display: flex; gap: 0.75rem; align-items: center; overflow-wrap: anywhere }
.category-icon {
  display: grid; place-items: center; flex: none; width: 2.25rem; height: 2.25rem; border-radius: 30%;
  color: var(--primary-text); background: color-mix(in srgb, var(--primary) 11%, transparent);
}
td .category-icon { width: 1.8rem; height: 1.8rem }
.row-actions { flex-wrap: nowrap; justify-content: end; --gap: 0.25rem }
td:has(> .row-actions) { margin-inline-start: auto }
.purchase-form { display: grid; grid-template-columns: 1fr 1fr; align-items: start; max-width: none }
.purchase-form > :first-child { grid-column: span 2 }
.purchase-form > button { margin-top: 1.7rem; justify-self: stretch }
.purchase-form > .form-error { grid-column: 1 / -1 }
@media (min-width: 56rem) { .purchase-form { grid-template-columns: 1fr 1fr 8rem 10rem 10rem auto } }
.titled h3 { font-size: 1.1rem }
.titled a { color: inherit; text-decoration: none }
.titled a:hover { text-decoration: underline }
.price { margin-inline-start: auto; font-size: 1.15rem; white-space: nowrap }

/* Splits */
.bar { display: flex; gap: 2px; height: 0.6rem; border-radius: 1rem; overflow: hidden; print-color-adjust: exact }
.bar > span { flex-basis: 0; min-width: 2px; background: var(--person) }
.split-bar { display: grid; grid-template-columns: auto auto; gap: 0.35rem 1rem }
.split-bar .bar { grid-column: span 2 }
.share { color: var(--person); font-variant-numeric: tabular-nums }
.split-bar .share.theirs { text-align: end }
.split-dialog { width: 30rem }
.split-dialog .segmented { display: flex; width: 100% }
.split-dialog .segmented > button { flex: 1 }
.percent-fields { display: grid; grid-template-columns: 8rem minmax(0, 1fr); gap: 1rem; align-items: end }
.percent-fields [type=range] { width: 100%; height: 2.25rem }

/* Negotiating */
.with-aside { display: grid; gap: 2.5rem; grid-template-columns: minmax(0, 1fr); align-items: start }
.with-aside > .stack { gap: 2rem }
@media (min-width: 56rem) { .with-aside { grid-template-columns: minmax(0, 1fr) 20rem } }
.note { padding: 0.45rem 0.8rem; width: fit-content; border-radius: 0.2rem 1rem 1rem; background: var(--muted) }
.conversation { display: grid; gap: 1.25rem; padding: 0; list-style: none }
.conversation li { display: flex; gap: 0.75rem }
.conversation li > div { display: grid; gap: 0.25rem }

/* Standing rules */
main > hgroup + :is(.with-aside, .import) { margin-top: 2rem }
.rule-card { background: color-mix(in srgb, var(--primary) 4%, var(--card)) }
.signatures { display: grid; grid-template-columns: 1fr 1fr; gap: 2rem; align-items: end }
.signatures p {
  min-height: 2.4rem; border-bottom: 1px solid var(--muted-foreground);
  font: italic 1.7rem/1.3 "Snell Roundhand", "Segoe Script", var(--font-heading); color: var(--person);
}

/* Months */
.figure, .month-link {
  display: grid; border-radius: 1.1rem; color: inherit; text-decoration: none;
  background: linear-gradient(110deg,
    color-mix(in srgb, var(--mine) 15%, var(--card)),
    color-mix(in srgb, var(--primary) 11%, var(--card)),
    color-mix(in srgb, var(--theirs) 16%, var(--card)));
}
.figure { gap: 1rem; padding: 2.25rem 1.25rem; justify-items: center; text-align: center }
.figure dialog { text-align: start }
#figure { font: 1.5rem var(--font-heading) }
#figure strong { display: block; font-size: clamp(2.5rem, 9vw, 4rem); line-height: 1.15 }
.month-link { padding: 0.8rem 1.1rem }
.month-link span { font: 1.25rem var(--font-heading) }
.month-link:hover span { text-decoration: underline }
.working { display: grid; grid-template-columns: 1fr; gap: 0.5rem; font-variant-numeric: tabular-nums }
.working > div { display: flex; justify-content: space-between; align-items: baseline; gap: 1rem }
:is(.working, .by-category) :is(dt, dd) { margin: 0; font-size: inherit; color: inherit }
.working > :last-child { padding-top: 0.5rem; border-top: 1px solid var(--border); font-weight: 600 }
.by-category { display: grid; grid-template-columns: auto 1fr auto; gap: 0.7rem 1rem; align-items: center }
.by-category .number { text-align: end }
.repayment { align-items: center }
.by-category .bar { min-width: 6px }
.agreed { padding-top: 1.25rem }

/* Several at once. The buttons stay in reach while a long list is ticked. */
.tick-bar { min-height: 3.25rem; padding-block: 0.5rem; background: var(--background) }
.tick-bar.pinned { position: sticky; top: 3.25rem; z-index: 2 }
.tick-bar p { margin: 0 }
form:has(> .listed) { display: flex; flex-direction: column; gap: 0.75rem; max-height: calc(100dvh - 6rem) }
form:has(> .listed) > :not(.listed) { flex: none; margin-block: 0 }
.listed { margin: 0; padding: 0; list-style: none; min-height: 10rem; overflow-y: auto; border-block: 1px solid var(--border) }
.listed > li { display: grid; grid-template-columns: minmax(0, 1fr); gap: 0.15rem; padding-block: 0.6rem }
.listed > li + li { border-top: 1px solid var(--border) }
.listed :is(h3, .price) { font-size: 1rem }
.listed .row { row-gap: 0 }
.tickable { display: flex }
.tickable > label { display: block; flex: none; padding: 1.9rem 0.75rem 0 0.1rem }
.tickable > article { flex: 1; min-width: 0 }
.movements { display: grid; grid-template-columns: minmax(0, 1fr); gap: 0.6rem; margin: 0 }
.movements :is(dt, dd) { margin: 0; overflow-wrap: anywhere }
.movements dt { font-size: inherit; font-weight: 600; color: inherit }

/* Importing */
.import-choices { display: grid; grid-template-columns: repeat(2, minmax(0, 1fr)); gap: 1rem }
@media (min-width: 56rem) { .import-choices { grid-template-columns: repeat(3, minmax(0, 1fr)) } }
.import-choices select { width: 100%; min-width: 0 }
.import p { margin: 0 }
.tick-bar > .alert { flex-basis: 100% }
.preview td label { display: flex; gap: 0.6rem; align-items: center; font-weight: inherit }
.preview td label input { flex: none }
.preview :is(.wrap, .as-written, .row-status) { white-space: normal; overflow-wrap: anywhere }

/* Possible repeats */
small.repeat { display: block; margin-top: 0.2rem }
dialog.confirm p { white-space: pre-line }
form:has(> .listed) > .alert.warning { padding-block: 0.35rem }

/* Toasts are drawn over a dialog, and in a window this narrow they can reach its buttons. */
@media (width < 80rem) { body:has(dialog[open]) .toasts { display: none } }
