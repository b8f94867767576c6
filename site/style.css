@import "stet/look";

@palette { color: #2f6b34; gray: warm }

.doorway > .brand { display: flex; justify-content: center; align-items: center; gap: .5rem; margin-top: 8vh; font-size: 1.5rem; font-weight: 700; text-decoration: none; color: var(--foreground) }
.account { --gap: .5rem; color: inherit; text-decoration: none }

.sign-in { width: 100%; max-width: 24rem; margin-inline: auto }
.signed-out { visibility: hidden }
.sign-in-again { width: 26rem; border: 0; background: none; box-shadow: none }
.sign-in-again[open] { display: grid; gap: 1rem }
.sign-in-again > .row { order: -1 }
.sign-in-again::backdrop { background: var(--background) }
fieldset[name=code] { display: contents }

/* A card spaces its own parts, so they drop the margins that they'd have in prose. */
.card :is(p, .list) { max-width: none; margin-block: 0 }
.card .list > li:first-child { padding-top: 0 }
.card .list > li:last-child { padding-bottom: 0 }

/* Forms */
.form-card { width: 100%; max-width: 36rem; margin-inline: auto }
.form-card h1, .sign-in h1 { margin: 0 }
.form-card [role=combobox] { width: 100% }
.retiring label { overflow-wrap: anywhere }
.pair { display: grid; grid-template-columns: repeat(auto-fit, minmax(11rem, 1fr)); gap: 1rem; align-items: start }

/* A name with a smaller line under it */
.two-lines { display: grid; color: inherit; text-decoration: none }
.two-lines small { color: var(--muted-foreground); font-weight: 400 }
.titled { --gap: .75rem; flex-wrap: nowrap }
.titled :is(h1, h2, h3) { margin: 0; overflow-wrap: anywhere }
.kind-icon { display: grid; place-items: center; flex: none; width: 2.5rem; height: 2.5rem; border-radius: var(--radius); background: var(--muted); color: var(--primary-text) }
.kind-icon svg { width: 1.35rem; height: 1.35rem }

/* What someone has typed, which may have line breaks or very long words */
.typed { white-space: pre-line; overflow-wrap: anywhere }

/* A tone colors a panel by how things stand. */
.tone-waiting { --tone-color: light-dark(#8a5a00, #f0c060) }
.tone-working { --tone-color: light-dark(#1d5c96, #8fc1f0) }
.tone-good { --tone-color: light-dark(#27692e, #8fd096) }
.tone-bad { --tone-color: light-dark(#ad2e1c, #f5a093) }

.tiles { display: grid; grid-template-columns: repeat(auto-fill, minmax(min(20rem, 100%), 1fr)); gap: 1rem; align-items: start }
.outlook { display: grid; padding: .75rem 1rem; border-radius: var(--radius); background: color-mix(in srgb, var(--tone-color) 11%, transparent) }
.outlook strong { color: var(--tone-color); font-size: 1.25rem }

/* The charts use these colors for the same things. */
:root {
  --value-color: light-dark(#3c8a45, #6cbd75);
  --billed-color: light-dark(#6b655c, #a39c90);
  --under-way-color: light-dark(#3f83c4, #6fabe3);
  --approved-color: light-dark(#8560b5, #b79ae0);
  --estimate-color: light-dark(#e07f16, #f0a040);
  --replacing-color: light-dark(#1c8a8f, #5cc4c9);
}
.value { --series-color: var(--value-color) }
.billed { --series-color: var(--billed-color) }
.under-way { --series-color: var(--under-way-color) }
.approved { --series-color: var(--approved-color) }
.estimate { --series-color: var(--estimate-color) }
.replacing { --series-color: var(--replacing-color) }
.legend { display: flex; flex-wrap: wrap; gap: .25rem 1.25rem; font-size: .875rem; color: var(--muted-foreground) }
.key::before { content: ""; display: inline-block; width: .7rem; height: .7rem; margin-inline-end: .4rem; border-radius: 3px; background: var(--series-color) }

/* A request's or a machine's screen. On a phone, the cards marked "later" go last. */
.two-columns { display: grid; grid-template-columns: minmax(0, 5fr) minmax(0, 3fr); gap: 1rem; align-items: start }
@media (max-width: 52rem) {
  .two-columns { grid-template-columns: minmax(0, 1fr) }
  .two-columns > .stack { display: contents }
  .two-columns .later { order: 1 }
}
.two-columns > .stack { gap: 1rem }
.stats { margin-bottom: .75rem }
.trouble { --gap: .5rem }
.trouble .typed { font-size: 1.125rem }
.estimate-summary strong { font-size: 2rem; line-height: 1.2 }
.lesser { --gap: .5rem 1.25rem; padding-top: .75rem; border-top: 1px solid var(--border) }
.history { display: grid; gap: .75rem; margin: 0; padding: 0; list-style: none }
.history li { padding-inline-start: .75rem; border-inline-start: 2px solid var(--border) }
.verdicts { display: flex; flex-wrap: wrap; gap: .5rem }
.verdicts:not(:has(*)) { display: none }
.verdicts > button { flex: 1 }
.verdicts > .primary { flex-basis: 100% }
