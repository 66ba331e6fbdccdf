@import "stet/look";

/* Blueprint blue for controls leaves green, yellow and red to mean what they do on a site's signs. */
@palette { color: #1d4f91; gray: warm }

:root {
  --radius: 0.5rem;
  --font-size: 1rem;
  --go: #166534;
  --hold: #facc15;
  --stop: #b91c1c;
  --ink: #1c1917;
}

.wordmark { display: inline-flex; align-items: center; gap: 0.5em; font-weight: 800; color: var(--foreground) }
.wordmark svg { box-sizing: content-box; padding: 0.3em; border-radius: 0.4em; background: var(--hold); color: var(--ink) }
.account-link { display: flex; align-items: center; gap: 0.5rem; color: inherit; text-decoration: none }

.doorway > hgroup { margin-top: 8vh; text-align: center }
.doorway .wordmark { font-size: 2rem }
.sign-in { width: 100%; max-width: 24rem; margin-inline: auto }
.signed-out { visibility: hidden }
.sign-in-again { width: 26rem; border: 0; background: none; box-shadow: none }
.sign-in-again[open] { display: grid; gap: 1rem }
.sign-in-again > .row { order: -1 }
.sign-in-again::backdrop { background: var(--background) }
fieldset[name=code] { display: contents }

.tool-icon { display: inline-grid; place-items: center; flex: none; width: 2.25em; height: 2.25em; border-radius: var(--radius); background: var(--muted) }
.tool-icon svg { width: 1.3em; height: 1.3em }

/* A main column, with a narrower one beside it if there's room. */
.with-side { display: grid; grid-template-columns: minmax(0, 1fr); gap: 1.5rem; align-items: start }
@media (min-width: 60rem) { .with-side { grid-template-columns: minmax(0, 1fr) 21rem } }

/* A MultiSelect goes in one of these, since a label would read out its chips as its name. */
.field { display: grid; gap: 0.375rem; font-weight: 500 }

/* A dialog that's drawn in a table's cell would otherwise inherit the cell's alignment. */
dialog { text-align: start; white-space: normal }
