.draft { border: 2px dashed var(--rule); background: var(--paper) }
.draft ol { margin: 0; padding: 0; list-style: none }
.actions { padding: .6rem .8rem }

.result { display: grid; align-content: start; gap: .2rem; min-height: 8rem; padding: .55rem .8rem; border-bottom: 4px double var(--rule); background: var(--paper) }
.result p { margin: 0; overflow-wrap: anywhere }
.result dl { display: grid; grid-template-columns: repeat(4, auto); gap: .5rem; max-width: 36rem; margin: .2rem 0 0; font-size: .8rem }
.result dd { margin: 0 }
.result dd strong { font: 700 1.1rem var(--typewriter) }
.result small { color: var(--muted-foreground) }
.differs dd strong, .count.danger { color: var(--red-ink) }

@media screen and (height > 32rem) {
  .result { position: sticky; top: 3.25rem; z-index: 1 }
}
