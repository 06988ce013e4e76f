.two-lines { display: grid; gap: .1rem; padding-block: .3rem }
.two-lines small { color: var(--muted-foreground) }
.title { font: 1rem/1.25 var(--font-heading) }
.desk { min-width: 8.5rem }
.age, .waiting { display: flex; justify-content: end; align-items: center; gap: .6rem }
.age > span, .waiting > span { min-width: 3ch; font-family: var(--typewriter); text-align: end }
.age :global(.day-bar) { width: 6.5rem }
