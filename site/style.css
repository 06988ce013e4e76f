@import "stet/look";

/* Blue-black ink on warm paper. The build works out the other colors from this one. */
@palette { color: #27406b; gray: warm }

:root {
  --radius: 4px;
  --font-heading: "Iowan Old Style", "Palatino Linotype", Palatino, Georgia, "Liberation Serif", serif;
  --typewriter: "Courier Prime", "Liberation Mono", "Courier New", ui-monospace, monospace;
  --background: light-dark(#f5f2ea, #161513);
  --paper: light-dark(#fffefa, #211f1c);
  --rule: light-dark(#5d6578, #7c8496);
  --faint-rule: light-dark(#d3d5da, #3d3f46);
  --red-ink: light-dark(#b3261e, #f2938c);
}

.eyebrow { font-size: .7rem; font-weight: 600; letter-spacing: .1em; text-transform: uppercase; color: var(--muted-foreground) }
.flag { padding: 0 .3em; border: 1px solid; color: var(--red-ink); font-size: .65rem; font-weight: 700; letter-spacing: .06em; text-transform: uppercase }
del { color: var(--muted-foreground); text-decoration-color: var(--red-ink) }
.as-of { display: flex; align-items: center; gap: .5rem; margin: 0; white-space: nowrap }
.as-of input { width: auto }
.past-notice { display: flex; align-items: center }
.ledger { margin-inline: 0; --row-background: var(--paper); border: 1px solid var(--rule); background: var(--paper) }
/* The look's plain buttons are too close to this page's color, so the main ones get an edge. */
:is(.actions, .empty) > :is(button, .button):not(.primary, .ghost) { background: var(--paper); box-shadow: inset 0 0 0 1px var(--rule) }
.form-card { max-width: 36rem }
.invite { align-self: start }

.welcome { display: grid; grid-template-columns: repeat(auto-fit, minmax(min(19rem, 100%), 1fr)); gap: 3rem; align-content: center; align-items: center; max-width: 58rem; min-height: 90dvh; margin-inline: auto; padding: 1.5rem }
.welcome h1 { margin-block: .75rem 1rem; padding-block: 1rem; border-block: 3px double; font-size: 2.6rem; line-height: 1.1 }

.sign-in { width: 100%; max-width: 24rem; margin-inline: auto }
.signed-out { visibility: hidden }
.sign-in-again { width: 26rem; border: 0; background: none; box-shadow: none }
.sign-in-again[open] { display: grid; gap: 1rem }
.sign-in-again > .row { order: -1 }
.sign-in-again::backdrop { background: var(--background) }
fieldset[name=code] { display: contents }

/* ## The desks, each of which has its color everywhere */

.desk-office { --desk: light-dark(#3d5f9b, #8aabe6) }
.desk-editor { --desk: light-dark(#b9791a, #e2ad58) }
.desk-reviewers { --desk: light-dark(#25806f, #5fc2ae) }
.desk-author { --desk: light-dark(#9c4a80, #d993c1) }

.desk-mark { display: inline-flex; align-items: center; gap: .4em; font-weight: 600; white-space: nowrap }
.desk-mark::before { content: ""; width: .7em; height: .7em; background: var(--desk); print-color-adjust: exact }
.desk-key { display: flex; flex-wrap: wrap; gap: .25rem 1rem; color: var(--muted-foreground); font-size: .8rem }
.day-bar { display: flex; gap: 1px; height: .45rem; min-width: 5rem; background: var(--muted); print-color-adjust: exact }
.day-bar > span { flex-basis: 0; background: var(--desk) }
.serial { font-family: var(--typewriter); font-weight: 700; white-space: nowrap }

/* ## Forms in dialogs */

.form-dialog { width: 32rem }
.form-dialog > h2 { margin-bottom: 1rem; padding-bottom: .6rem; border-bottom: 3px double var(--rule) }
.pair { display: grid; grid-template-columns: repeat(auto-fit, minmax(11rem, 1fr)); gap: 1rem }
.co-authors { display: grid; gap: .4rem; overflow-wrap: anywhere }
.people-field { display: grid; gap: .4rem; margin: 0; padding: 0; border: 0 }
/* A person's figures go under their name where there's no room beside it. */
.offered { display: flex; flex: 1; flex-wrap: wrap; align-items: baseline; justify-content: space-between; gap: 0 1rem; min-width: 0; white-space: normal; overflow-wrap: anywhere }

@media print {
  :root { --background: white; --paper: white }
  .screen-only, .shell > header { display: none }
}
