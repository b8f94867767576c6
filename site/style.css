@import "stet/look";

@palette { color: #2f6b34; gray: warm }

.doorway > .brand { display: flex; justify-content: center; align-items: center; gap: .5rem; margin-top: 8vh; font-size: 1.5rem; font-weight: 700; text-decoration: none }
.account { --gap: .5rem; color: inherit; text-decoration: none }

.sign-in { width: 100%; max-width: 24rem; margin-inline: auto }
.signed-out { visibility: hidden }
.sign-in-again { width: 26rem; border: 0; background: none; box-shadow: none }
.sign-in-again[open] { display: grid; gap: 1rem }
.sign-in-again > .row { order: -1 }
.sign-in-again::backdrop { background: var(--background) }
fieldset[name=code] { display: contents }

/* Forms */
.form-card { width: 100%; max-width: 36rem; margin-inline: auto }
.pair { display: grid; grid-template-columns: repeat(auto-fit, minmax(11rem, 1fr)); gap: 1rem; align-items: start }

/* A name with a smaller line under it */
.two-lines { display: grid; color: inherit; text-decoration: none }
.two-lines small { color: var(--muted-foreground); font-weight: 400 }
