li { display: grid; grid-template-columns: 2rem 7rem minmax(0, 1fr) auto; align-items: center; gap: 0 .6rem; min-height: 2.9rem; margin: 0; padding: .25rem .8rem; border-bottom: 1px solid var(--faint-rule); font-size: .875rem }
.changed { box-shadow: inset 4px 0 var(--rule); background: color-mix(in srgb, var(--rule) 7%, transparent) }
.misfit { box-shadow: inset 4px 0 var(--red-ink); background: color-mix(in srgb, var(--red-ink) 8%, transparent) }
.entry, .happened { font-family: var(--typewriter); white-space: nowrap }
.entry { color: var(--muted-foreground) }
.what { overflow-wrap: anywhere }
.what del { display: block; font-size: .8rem }
.struck { color: var(--muted-foreground); text-decoration: line-through var(--red-ink) }
.problem { margin: .15rem 0 0; color: var(--red-ink) }
.tools { display: flex }

/* So that a button that takes the focus isn't left under the bars that stay in sight. */
button { scroll-margin-block: 12rem 5rem }
button[aria-disabled=true] { opacity: .3; cursor: default }

@media screen and (width < 46rem) {
  li { grid-template-columns: 1.3rem 1fr auto; padding-bottom: .55rem; padding-inline-end: .3rem; column-gap: .4rem }
  .what { grid-area: 2 / 1 / auto / -1 }
}
