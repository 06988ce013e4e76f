.period { width: auto }
.account { border: 1px solid var(--rule); background: var(--paper) }

.totals { display: grid; grid-template-columns: repeat(4, 1fr); gap: 1px; margin: 0; border-bottom: 3px double var(--rule); background: var(--rule) }
.totals > div { padding: .7rem 1rem; background: var(--paper) }
.totals dd { margin: 0 }
.share { font: 700 2rem/1.3 var(--font-heading) }
.total { color: var(--muted-foreground) }

.chart { display: grid; grid-template-columns: repeat(12, minmax(0, 1fr)); margin: 0; padding: 1rem 1rem .6rem; list-style: none; font-size: .8rem; text-align: center }
.chart li { margin: 0 }
.plot { display: flex; flex-direction: column; justify-content: end; height: 14.5rem; padding-inline: 16%; border-bottom: 1px solid var(--rule) }
.sum { margin-inline: -.5rem; font-family: var(--typewriter) }
.column { display: flex; flex-direction: column-reverse; print-color-adjust: exact }
.column > span { flex-basis: 0; border-top: 1px solid var(--paper); background: var(--desk) }
.month { display: grid; padding-top: .25rem }
.month small { color: var(--muted-foreground) }

.waits a:not(:hover) { text-decoration: none }
.waits a { color: inherit; font: 1rem/1.3 var(--font-heading) }
.waits strong { white-space: nowrap }

@media screen and (width < 40rem) {
  .totals { grid-template-columns: 1fr 1fr }
  .chart { padding-inline: .4rem; font-size: .65rem }
}
