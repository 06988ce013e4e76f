.timeline { display: grid; grid-template-columns: minmax(6.5rem, 11rem) 1fr auto; font-size: .875rem }
.lane { display: grid; grid-column: 1 / -1; grid-template-columns: subgrid; align-items: center; border-top: 1px solid var(--faint-rule) }
.lane:first-child, .lane.review { border-top: 0 }
.lane > :global(:first-child) { padding-inline: .8rem }

.track { position: relative; align-self: stretch; min-height: 2rem; border-inline: 1px solid var(--faint-rule) }
.bar { position: absolute; inset-block: .5rem; min-width: 2px; background: var(--desk); print-color-adjust: exact }
.charged, .held { min-width: 3.75rem; padding-inline: .8rem; font-family: var(--typewriter); text-align: end }
.charged { font-size: 1rem; font-weight: 700 }

.review { color: var(--muted-foreground); font-size: .8rem }
.review .name { margin-inline-start: 1.2em; overflow: hidden; text-overflow: ellipsis; white-space: nowrap }
.review .track { min-height: 1.4rem }
.review .bar { inset-block: .35rem .6rem; border: 1px solid var(--desk); background: repeating-linear-gradient(135deg, var(--desk) 0 1px, transparent 1px 4px) }

.total { border-top: 3px double var(--rule) }
.tick { position: absolute; inset-block: 0 .5rem; display: flex; align-items: end; padding-inline-start: .25rem; border-inline-start: 1px solid var(--rule); color: var(--muted-foreground); font-size: .7rem; line-height: 1; white-space: nowrap }

@media (width < 40rem) {
  .timeline { grid-template-columns: 7.25rem 1fr auto }
  .tick:nth-child(even), .tick:nth-child(n + 5) { display: none }
}
