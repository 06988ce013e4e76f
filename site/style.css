@import "stet/look";

/* Blue-black ink on warm paper. The build works out the other colors from this one. */
@palette { color: #27406b; gray: warm }

:root {
  --radius: 4px;
  --font-heading: "Iowan Old Style", "Palatino Linotype", Palatino, Georgia, "Liberation Serif", serif;
}

.eyebrow { font-size: .7rem; font-weight: 600; letter-spacing: .1em; text-transform: uppercase; color: var(--muted-foreground) }
.form-card { max-width: 36rem }
.invite { align-self: start }

.welcome { display: grid; grid-template-columns: repeat(auto-fit, minmax(min(19rem, 100%), 1fr)); gap: 3rem; align-content: center; align-items: center; max-width: 58rem; min-height: 90dvh; margin-inline: auto; padding: 1.5rem }
.welcome h1 { margin-block: .75rem 1rem; padding-block: 1rem; border-block: 3px double; font-size: 2.6rem; line-height: 1.1 }

.sign-in { width: 100%; max-width: 24rem; margin-inline: auto }
.signed-out { visibility: hidden }
.sign-in-again { width: 26rem; border: 0; background: none; box-shadow: none }
.sign-in-again[open] { display: grid; gap: 1rem }
.sign-in-again > .row { order: -1 }
.sign-in-again::backdrop { background: var(--background) }
fieldset[name=code] { display: contents }
