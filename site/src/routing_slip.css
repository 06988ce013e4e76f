.slip { border: 2px solid var(--rule); background: var(--paper); box-shadow: 5px 5px 0 var(--faint-rule) }
.slip :global(:is(p, h1)) { margin: 0 }
.masthead { display: flex; flex-wrap: wrap; justify-content: space-between; align-items: baseline; gap: 0 1rem; padding: .6rem .8rem; border-bottom: 4px double var(--rule) }
.masthead p { font: 700 1.05rem var(--font-heading); letter-spacing: .22em; text-transform: uppercase }
.masthead small { margin-inline-start: .75rem; color: var(--muted-foreground); font: 600 .7rem var(--font-sans); letter-spacing: .1em; white-space: nowrap }
.dated { margin-inline-start: auto }
.unbroken { white-space: nowrap }
.masthead .serial { color: var(--red-ink); font-size: 1.15rem }

.title-box { display: grid; grid-template-columns: 1fr auto; gap: .15rem 1.5rem; padding: .5rem .8rem .9rem }
.title-box h1 { grid-row: 2; font-size: 1.6rem; line-height: 1.2; overflow-wrap: anywhere }
.stamp { grid-area: 1 / 2 / 3; align-self: center; margin-inline-end: .5rem; padding: .3rem .7rem; border: 3px double; rotate: -3deg; color: var(--primary-text); font-size: .8rem; font-weight: 800; letter-spacing: .1em; text-transform: uppercase }
.stamp.closed { color: var(--red-ink) }

/* The gaps between the boxes are the rules. */
.boxes { display: grid; grid-template-columns: repeat(4, 1fr); gap: 1px; margin: 0; padding-top: 1px; background: var(--rule); print-color-adjust: exact }
.boxes > div { padding: .45rem .8rem .6rem; background: var(--paper) }
.boxes > .double { grid-column: span 2 }
.boxes dd { margin: .15rem 0 0; font-family: var(--typewriter); font-size: .95rem; overflow-wrap: anywhere }
.boxes :global(.badge) { font-family: var(--font-sans) }
.custody > :first-child { box-shadow: inset 6px 0 var(--desk, transparent); padding-inline-start: 1.1rem; background: color-mix(in srgb, var(--desk, var(--paper)) 9%, var(--paper)) }
.boxes.out { display: flex; flex-wrap: wrap }
.out > div { flex: 1 1 11rem }
.custody strong { font-size: 1.2rem }

.band { margin: 0; padding: .3rem .8rem; border-block: 1px solid var(--rule); border-top-width: 2px; background: color-mix(in srgb, var(--rule) 12%, var(--paper)); font: 700 .72rem/1.5 var(--font-sans); letter-spacing: .14em; text-transform: uppercase }

.lines { width: 100%; margin: 0; border-collapse: collapse; font-size: .875rem }
.lines :is(th, td) { padding: .45rem .8rem; border: 1px solid var(--faint-rule); border-top: 0; vertical-align: baseline }
.lines :is(th, td):first-child { border-inline-start: 0 }
.lines :is(th, td):last-child { border-inline-end: 0 }
.lines th { font-size: .7rem; letter-spacing: .1em; text-transform: uppercase; white-space: nowrap }
.entry, .happened, td.days { width: 1%; font-family: var(--typewriter); white-space: nowrap }
.days { text-align: end }
.entry, .written { color: var(--muted-foreground) }
.written { font-size: .8rem }
.written > div { display: flex; justify-content: space-between; align-items: center; gap: .5rem }
.written button { flex: none; margin: -.4rem }
.what del { display: block; font-size: .8rem }

@media screen and (width < 46rem) {
  .slip { box-shadow: none }
  .dated { display: none }
  .title-box { grid-template-columns: 1fr }
  .title-box h1 { font-size: 1.3rem }
  .stamp { grid-area: auto; justify-self: start; margin-top: .6rem }
  .boxes { grid-template-columns: 1fr 1fr }

  .lines, .lines tbody { display: block }
  .lines thead { display: none }
  .lines tr { display: flex; flex-wrap: wrap; align-items: center; gap: .1rem .6rem; padding: .55rem .8rem; border-bottom: 1px solid var(--faint-rule) }
  .lines td { width: auto; padding: 0; border: 0 }
  .lines .happened { flex: 1 }
  .lines td.days:not(:empty)::after { content: " d" }
  .lines .what { order: 1; width: 100% }
  .lines .written { order: 2; flex: 1 }
  .lines .written > div > span::before { content: "Written " }
}
