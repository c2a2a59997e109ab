@import "stet/look";

@palette { color: #14588f; gray: cool }

:root {
  --font-size: 16px;
  --font-heading: "Iowan Old Style", Charter, Georgia, "Liberation Serif", serif;
  --slate: #1d2b33;
  --chalk: #f6f3e8;
  --wood: #b58a55;
}

h2, h3 { font-family: var(--font-heading) }
h1 { font-size: 2rem }
h2 { font-size: 1.4rem }
.brand { font-family: var(--font-heading); font-size: 1.2rem }
.short-form { max-width: 32rem }
.pickup-place { display: flex; align-items: center; gap: .35rem }
.day-heading { justify-content: start }
.day-heading > h2 { flex: none; margin: 0 }

/* A striped awning, with a scalloped edge. */
.awning {
  --stripe: 2.5rem;
  height: 4rem;
  background: repeating-linear-gradient(90deg, #14588f 0 var(--stripe), #cfe3f2 0 calc(2 * var(--stripe)));
  mask:
    linear-gradient(#000 0 0) top / 100% calc(100% - .74rem) no-repeat,
    radial-gradient(50% 100% at top, #000 97%, #0000) bottom left / var(--stripe) .75rem repeat-x;
}

.shell .awning { height: 1.5rem }

/* The board */
.slab { display: grid; gap: 1rem; grid-template-columns: repeat(auto-fill, minmax(min(20rem, 100%), 1fr)) }
.fish { display: flex; flex-direction: column; gap: 1rem; overflow-wrap: anywhere }
.fish > :not(dialog, header) { margin: 0 }
.fish > header { display: flex; flex-wrap: nowrap; align-items: start; justify-content: space-between; gap: 1rem; margin-block-end: auto }
.fish h3 { font-size: 1.3rem; margin-block-end: .25rem }

.tag { flex: none; display: grid; min-width: 5.5rem; padding: .45rem .7rem; border: 1.5px dashed var(--input); border-radius: .4rem; color: var(--muted-foreground); text-align: center; line-height: 1.15; rotate: 2deg }
.tag b { font: 700 1.2rem / 1.15 var(--font-heading) }
.tag small { color: inherit; font-size: .75rem }
.tag.posted { border: 3px solid var(--wood); background: var(--slate); color: var(--chalk) }
.last-price { margin-block-start: .35rem; color: var(--primary-text); font-size: .85rem }
.list-again { margin-block-start: 1.5rem; padding: 1.25rem; border: 1.5px dashed var(--input); border-radius: var(--radius) }
.sealed { display: flex; align-items: center; gap: .5rem; color: var(--muted-foreground); font-size: .9rem }
.own-order { display: grid; grid-template-columns: 1fr auto; align-items: center; gap: .15rem .5rem }
.own-order small { grid-column: 1 / -1; color: var(--muted-foreground); font-size: .85rem }
.offer { grid-column: 1 / -1; display: grid; gap: .5rem; margin-block-start: .5rem; font-size: .9rem }
.fish .own-order { padding: .75rem; border-radius: var(--radius); background: var(--muted) }

/* Ordering */
.pair { display: grid; grid-template-columns: 1fr 1fr; gap: 1rem; align-items: start }
.past-prices { display: flex; flex-wrap: wrap; gap: .25rem 1.5rem; margin: -.5rem 0 0; padding: 0; list-style: none; font-size: .9rem }
.past-prices li { display: grid; margin: 0 }
.past-prices small { color: var(--muted-foreground); font-size: .8rem }
.forecast { display: grid; gap: .5rem; padding: 1rem; border-radius: var(--radius); background: var(--muted) }
.forecast input { width: 100% }

/* Receipts */
.receipts { align-items: start; grid-template-columns: repeat(auto-fill, minmax(min(24rem, 100%), 1fr)) }
.receipt { padding: 0; overflow: hidden; overflow-wrap: anywhere }
.receipt > * { margin: 0 }
.receipt > header { display: flex; flex-wrap: wrap; align-items: baseline; justify-content: space-between; padding: 1rem 1.25rem; background: var(--slate); color: var(--chalk) }
.receipt > header > * { color: inherit }
.receipt ul { padding: 0 1.25rem; list-style: none }
.receipt li { margin: 0; padding-block: 1rem; border-block-end: 1px dashed var(--input) }
.receipt li > button { margin: .25rem -.75rem -.5rem; color: var(--primary-text) }
.receipt h3 { margin-block-end: .25rem; font-size: 1.15rem }
.totals { display: grid; grid-template-columns: 1fr; gap: .25rem; padding: 1rem 1.25rem }
.totals > div { display: flex; align-items: baseline; justify-content: space-between; gap: 1rem }
.totals dd { margin: 0 }
.totals > :last-child dd { font: 700 1.75rem var(--font-heading) }

/* The fishmonger's lists */

/* A name wraps, and never widens its column. Even a run of letters that can't be broken is cut off. */
.any-length { display: grid; grid-template-columns: minmax(0, auto); min-width: 0; overflow-wrap: anywhere; overflow-x: clip }
dialog.confirm, #notices { overflow-wrap: anywhere }
.customer, .bag li { display: flex; flex-wrap: wrap; align-items: baseline; column-gap: .5rem }
.weight { font-size: 1.1rem }
.weight.done { color: var(--muted-foreground); font-weight: 400; text-decoration: line-through }
.bag { margin: 0; padding: .25rem 0; list-style: none }
.to-pay, .paid { display: block }
.to-pay { font-size: 1.1rem }
.row-buttons { display: flex; flex-wrap: wrap; align-items: center; justify-content: end; gap: .5rem; min-height: 2.5rem }

@media (max-width: 40rem) {
  .stats { grid-template-columns: repeat(3, auto); gap: .75rem }
  .stats dt { font-size: .85rem }
  .stats dd { font-size: 1.25rem }
}

/* People has to fit its seven columns on a phone that's on its side. */
.people .email { overflow-wrap: anywhere }

@media print, (48rem < width < 64rem) {
  .people :is(th, td) { min-width: 0; padding-inline: .4rem; font-size: .875rem }
  .people .any-length { max-width: 12rem }
}

@media screen {
  .paper-only { display: none }
}

@media print {
  .screen-only, .row-buttons button { display: none }
}

/* Signing in */
.welcome { display: grid; gap: 2rem 4rem; max-width: 64rem; margin-inline: auto; padding: 2.5rem 1.25rem; overflow-wrap: anywhere }
.welcome hgroup > h1 { min-height: 1.2em; font-size: 2.75rem }
.steps { display: grid; gap: .5rem; padding-inline-start: 1.25rem }
.chalkboard { padding: 1.25rem 1.5rem; border: 8px solid var(--wood); border-radius: .5rem; background: var(--slate); color: var(--chalk); font: 1.15rem var(--font-heading) }
.chalkboard h2 { color: inherit; text-align: center }
.chalkboard ul { margin: .5rem 0 0; padding: 0 }
.chalkboard li { display: flex; justify-content: space-between; gap: 1rem; margin: 0; padding-block: .4rem; border-block-start: 1px dotted #ffffff40 }
.chalkboard li > :last-child { flex: none }

@media (min-width: 52rem) {
  .welcome { grid-template-columns: 1fr 23rem }
  .welcome > .sign-in { grid-area: 1 / 2 / 3; align-self: center }
}

.sign-in { width: 100%; max-width: 24rem; margin-inline: auto }
.signed-out { visibility: hidden }
.sign-in-again { width: 26rem; border: 0; background: none; box-shadow: none }
.sign-in-again[open] { display: grid; gap: 1rem }
.sign-in-again > .row { order: -1 }
.sign-in-again::backdrop { background: var(--background) }
fieldset[name=code] { display: contents }
