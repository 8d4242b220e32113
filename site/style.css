@import "stet/look";

/* The build works out the page's colors from this one. `stet doc PAGE-PARTS.look` has the other settings, and the classes. */
@palette { color: #2b4c9b; gray: cool }

.sign-in { width: 100%; max-width: 24rem; margin-inline: auto }
.signed-out { visibility: hidden }
.sign-in-again { width: 26rem; border: 0; background: none; box-shadow: none }
.sign-in-again[open] { display: grid; gap: 1rem }
.sign-in-again > .row { order: -1 }
.sign-in-again::backdrop { background: var(--background) }
fieldset[name=code] { display: contents }

.lobby { display: grid; gap: 1.5rem; max-width: 26rem; margin-inline: auto; padding: 10vh 1rem }
.masthead { display: grid; justify-items: center }
.masthead svg { width: 3rem; height: 3rem; margin-bottom: .5rem; color: var(--primary-text) }
.masthead strong { font-size: 1.75rem; letter-spacing: -.02em }
.account { --gap: .5rem; color: inherit; text-decoration: none }
.password { max-width: 26rem }
.field-pair { display: grid; grid-template-columns: 1fr 1fr; gap: 1rem; align-items: start }
.under { color: var(--muted-foreground); font-size: .8125rem; font-weight: 400 }
.spread { justify-content: space-between }
h1 { overflow-wrap: anywhere }

/* A quote, with where it stands beside it, or above it on a narrow screen. */
.workspace { display: grid; grid-template-columns: minmax(0, 1fr); gap: 2rem; align-items: start }
@media (min-width: 64rem) {
  .workspace { grid-template-columns: minmax(0, 1fr) 22rem }
  .workspace > aside { order: 1 }
}

/* So that a field with the focus isn't left under the editor's discount. */
@media (width < 64rem) { html:has(.glance) { scroll-padding-top: 8rem } }

.request { display: grid; gap: .375rem; padding: .75rem; border-radius: var(--radius); background: var(--muted) }
.prices { display: grid; gap: .375rem; overflow-wrap: anywhere }
.note { padding-inline-start: .625rem; border-inline-start: 2px solid var(--border); color: var(--muted-foreground); white-space: pre-line; overflow-wrap: anywhere }

/* Grids and stacks set the spacing here, so these need no margins of their own. */
:where(.stack, .field-pair) :where(p, dl) { margin-block: 0 }
form:has(.workspace) { max-width: none; margin-top: 1.5rem }
.stats { margin-bottom: 2rem }
nav .badge { background: var(--primary); color: var(--primary-foreground) }
@media (min-width: 48rem) { main tbody td { padding-block: .625rem } }
@media (max-width: 30rem) { .stats dd:first-of-type { font-size: 1.375rem } }

/* A customer's copy is printed with nothing around it. */
@media print { .shell > header, .paper ~ * { display: none } }
