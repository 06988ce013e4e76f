.count { margin-inline-start: .25rem; font: 500 .85rem var(--font-sans); color: var(--muted-foreground) }
.pile { display: grid; grid-template-columns: repeat(auto-fill, minmax(min(19rem, 100%), 1fr)); gap: 1rem; margin: 0; padding: 0; list-style: none }
.pile:empty { display: none }

.docket { position: relative; display: grid; grid-template-rows: auto 1fr auto; margin: 0; border: 1px solid var(--rule); background: var(--paper) }
.docket:hover { box-shadow: 3px 3px 0 var(--rule) }
.docket > * { padding: .55rem .8rem }
.docket-head { display: flex; justify-content: space-between; align-items: baseline; gap: .5rem; border-bottom: 3px double var(--rule) }
.docket-title { font: 1.1rem/1.3 var(--font-heading); color: inherit; text-decoration: none; overflow-wrap: anywhere }
.docket-title::after { content: ""; position: absolute; inset: 0 }
.docket-foot { display: grid; gap: .35rem; padding-bottom: .8rem; border-top: 1px solid var(--faint-rule); font-size: .875rem }
.docket p { margin: 0 }
.holder { display: flex; gap: .5rem; align-items: baseline }
.since { display: flex; flex-wrap: wrap; justify-content: space-between; align-items: center; gap: .25rem .5rem; min-height: 1.5rem; color: var(--muted-foreground) }
