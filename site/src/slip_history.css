.history { margin: 0; padding: 0; list-style: none; font-size: .875rem }
li { display: grid; grid-template-columns: 3.25rem 12rem 1fr; margin: 0; border-bottom: 1px solid var(--faint-rule); break-inside: avoid }
li > * { padding: .55rem .8rem }
li > div { display: grid; align-content: start; gap: .15rem; border-inline-start: 1px solid var(--faint-rule); overflow-wrap: anywhere }
.serial { color: var(--muted-foreground); font-weight: 400 }
.written-on { font-family: var(--typewriter) }
.by, .why { color: var(--muted-foreground) }
.changed { color: var(--red-ink) }
.together { display: block; box-shadow: inset 4px 0 var(--rule); break-inside: auto }
.together > p { max-width: none; padding-block: .3rem; background: color-mix(in srgb, var(--rule) 10%, transparent); color: inherit }
.together > ol { margin: 0; padding: 0; list-style: none }
.together li:last-child { border-bottom: 0 }
blockquote { margin: .25rem 0 0; padding-inline-start: .6rem; border-inline-start: 2px solid var(--faint-rule); color: inherit; font: italic .95rem var(--font-heading); white-space: pre-wrap }

@media screen and (width < 46rem) {
  li { grid-template-columns: 2.75rem 1fr }
  .signature { display: flex; flex-wrap: wrap; gap: 0 .6rem; padding-bottom: 0 }
  .serial { grid-row: span 2 }
}
