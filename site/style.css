@import "stet/look";

/* Blueprint blue for controls leaves green, yellow and red to mean what they do on a site's signs. */
@palette { color: #1d4f91; gray: warm }

:root {
  --radius: 0.5rem;
  --font-size: 1rem;
  --go: #166534;
  --hold: #facc15;
  --stop: #b91c1c;
  --ink: #1c1917;
}

.wordmark { display: inline-flex; align-items: center; gap: 0.5em; font-weight: 800; color: var(--foreground) }
.wordmark svg { box-sizing: content-box; padding: 0.3em; border-radius: 0.4em; background: var(--hold); color: var(--ink) }
.account-link { display: flex; align-items: center; gap: 0.5rem; color: inherit; text-decoration: none }

.doorway > hgroup { margin-top: 8vh; text-align: center }
.doorway > hgroup p { margin-inline: auto }
.doorway .wordmark { font-size: 2rem }
.sign-in { width: 100%; max-width: 24rem; margin-inline: auto }
.signed-out { visibility: hidden }
.sign-in-again { width: 26rem; border: 0; background: none; box-shadow: none }
.sign-in-again[open] { display: grid; gap: 1rem }
.sign-in-again > .row { order: -1 }
.sign-in-again::backdrop { background: var(--background) }
fieldset[name=code], fieldset[name=name] { display: contents }

.capitalized { text-transform: capitalize }
.list.card { padding: 0.25rem 1rem }
.list small { white-space: normal }

.tool-icon { display: inline-grid; place-items: center; flex: none; width: 2.25em; height: 2.25em; border-radius: var(--radius); background: var(--muted) }
.tool-icon svg { width: 1.3em; height: 1.3em }

/* A main column, with a narrower one beside it if there's room. */
.with-side { display: grid; grid-template-columns: minmax(0, 1fr); gap: 1.5rem; align-items: start }
@media (min-width: 60rem) { .with-side { grid-template-columns: minmax(0, 1fr) 21rem } }

/* A MultiSelect goes in one of these, since a label would read out its chips as its name. */
.field { display: grid; gap: 0.375rem; font-weight: 500 }

/* A dialog that's drawn in a table's cell would otherwise inherit the cell's alignment. */
dialog { text-align: start; white-space: normal }
label [role=combobox] { width: 100% }
form.card { align-content: start }

.area-list > li { flex-wrap: wrap; overflow-wrap: anywhere }
.sightlines { --gap: 0.4rem; flex-basis: 100%; max-width: none; margin: 0 }
.sightlines button { white-space: normal }
.sightlines [aria-pressed=false] { border-style: dashed; color: var(--muted-foreground) }
.sightlines [aria-pressed=true] { background: #1d4f91; color: #fff }

/* The board */
.board-column { display: grid; grid-template-columns: minmax(0, 1fr); gap: 1.5rem }
.board section { display: grid; grid-template-columns: minmax(0, 1fr); gap: 0.6rem }
.board section > :not(dialog), .crew > *, .pass-list p { margin: 0 }
.board .empty { max-width: none; padding-block: 1.5rem; border: 1px dashed var(--border); border-radius: var(--radius) }
main > .alert { max-width: none }

/* This gives a page time to load before it's warned about, and needs no script. */
.connection-warning.loading { animation: held-back 3s }
@keyframes held-back { from, to { visibility: hidden; position: absolute } }

.totals { display: grid; grid-template-columns: repeat(4, 1fr); gap: 0; margin: 0; padding-block: 0.8rem; border-radius: var(--radius); background: #292524; color: #fff }
.totals div { display: grid; justify-items: center }
.totals div + div { border-inline-start: 1px solid #fff3 }
.totals dt { order: 1; font-size: 0.8em; color: #e7e5e4 }
.totals dd { margin: 0; font-size: 1.9em; font-weight: 800; line-height: 1.2; color: var(--hold) }

.crews { display: grid; grid-template-columns: repeat(auto-fill, minmax(min(16em, 100%), 1fr)); gap: 1rem }
.crew { display: flex; flex-direction: column; gap: 0.5rem; padding: 1rem 1rem 0.4rem }
.crew > header { display: flex; align-items: center; gap: 0.6rem }
.crew > header > button { flex: none }
.crew h3 { flex: 1; font-size: 1.1em; overflow-wrap: anywhere }
.crew-area { display: flex; align-items: center; gap: 0.3em }
.crew-area > p { flex: 1; margin: 0; font-weight: 700; overflow-wrap: anywhere }
.crew-tools { font-size: 0.875em; color: var(--muted-foreground) }
.load { display: flex; align-items: center; gap: 0.75rem; font-weight: 700; white-space: nowrap }
.places { display: flex; flex: 1; gap: 2px }
.places span { flex: 1; height: 0.6em; border-radius: 2px; background: var(--border) }
.places .taken { background: #16a34a }

.pass-list { margin: 0; padding: 0; list-style: none }
.pass-list.card { padding: 0.25rem 1rem }
.pass-list > li { display: flex; align-items: center; gap: 0.75em; padding-block: 0.6em }
.pass-list > li + li { border-top: 1px solid var(--border) }
.pass-list small { color: var(--muted-foreground) }
.pass-summary { display: grid; flex: 1; justify-items: start; min-width: 0; line-height: 1.35; overflow-wrap: anywhere }
.pass-summary .badge { margin-top: 0.2em; white-space: normal }
.reason { display: grid; flex: 1; font-size: 0.9em; line-height: 1.35; text-align: end }
/* A phone has no room for the reason beside a coordinator's two buttons. */
@media (width < 36rem) {
  .coordinating .waiting li { flex-wrap: wrap; row-gap: 0.2em }
  .coordinating .reason { order: 1; flex-basis: 100%; padding-inline-start: 3.33em; text-align: start }
}
.waiting .tool-icon { background: var(--hold); color: var(--ink) }

/* It's at the top, since the foot of a phone has a coordinator's links and Stet's notices. */
.stop-alarm {
  position: sticky;
  top: 0;
  z-index: 9;
  display: flex;
  flex-wrap: wrap;
  align-items: center;
  gap: 0.5rem;
  max-width: none;
  padding: 0.75rem 1rem;
  border-radius: var(--radius);
  box-shadow: 0 0 0 3px var(--background);
  background: var(--stop);
  color: #fff;
}
.stop-alarm strong { flex: 1 0 auto; font-size: 1.3rem; font-weight: 800 }
/* The header scrolls away to leave it the top, and a control that takes the focus clears it. */
.shell:has(.stop-alarm) > header { position: relative }
html:has(.stop-alarm) { scroll-padding-top: 8rem }
/* On the board, their pass says the rest. The address can't decide, since Back changes that first. */
main:has(.ticket.stop) .stop-alarm > :not(svg, strong) { display: none }
.stop-alarm a { color: inherit; font-weight: 700; text-decoration: underline }

.tools-down {
  padding: 1.75rem 1rem 1rem;
  border-radius: var(--radius);
  background: repeating-linear-gradient(135deg, var(--hold) 0 14px, var(--ink) 14px 28px) top / 100% 0.75rem no-repeat, var(--stop);
  color: #fff;
}
.tools-down h2 { display: flex; align-items: center; gap: 0.4em; font-size: 1.6em; font-weight: 800; text-transform: uppercase }
.tools-down ul { display: grid; grid-template-columns: repeat(auto-fit, minmax(min(23em, 100%), 1fr)); gap: 0.5rem }
.tools-down li { padding-inline: 0.75em; border-radius: var(--radius); background: var(--card); color: var(--foreground) }
/* This takes a line of its own, so the button stays where it is. */
.ignored-press { order: 1; flex-basis: 100%; max-width: none; padding: 0.4em 0.6em; border-radius: var(--radius); background: var(--hold); color: var(--ink); font-weight: 700 }
.tools-down li:has(.ignored-press) { flex-wrap: wrap; box-shadow: 0 0 0 4px var(--hold) }

.closed-area {
  display: flex;
  align-items: center;
  gap: 0.6em;
  padding: 0.8em 1em 0.8em 2em;
  border-radius: var(--radius);
  background: repeating-linear-gradient(135deg, var(--stop) 0 10px, #fff 10px 20px) left / 1em 100% no-repeat, var(--hold);
  color: var(--ink);
}
.closed-area strong { flex: 1; font-size: 1.3em; font-weight: 800; overflow-wrap: anywhere }
.closed-area svg { flex: none; width: 1.5em; height: 1.5em }
.open-areas strong { overflow-wrap: anywhere }

/* What's the viewer's own */
.ticket { padding: 1rem; border-radius: calc(var(--radius) * 2); background: var(--hold); color: var(--ink); overflow-wrap: anywhere }
.ticket.go { background: var(--go); color: #fff }
.ticket.shift { background: #1d4f91; color: #fff }
.ticket.stop { background: var(--stop); color: #fff }
.ticket > header { display: flex; align-items: center; gap: 0.6rem; padding-bottom: 0.9rem; border-bottom: 2px dashed; font-size: 1.1rem; font-weight: 700 }
.ticket > header strong { flex: 1 }
.ticket .tool-icon { background: #0002 }
.ticket [role=status] h2 { display: flex; align-items: center; gap: 0.4em; margin-block: 0.4rem; font-size: 1.6rem; font-weight: 800; line-height: 1.15 }
.ticket p + p { margin-top: 0.25rem }
.ticket p { margin-bottom: 0 }
.ticket > button { min-height: 3rem; margin-top: 0.4rem; border: 0; background: #fff; color: var(--ink); font-weight: 700 }

.area-choices { display: grid; gap: 0.4rem; max-height: 40dvh; overflow-y: auto }
.area-choices button { display: flex; flex-wrap: wrap; align-items: center; justify-content: start; gap: 0 0.75rem; min-height: 3rem; padding: 0.5rem 0.9rem; border: 2px solid var(--border); border-radius: var(--radius); font-weight: 400 }
.area-choices strong { flex: 1 1 auto; overflow-wrap: anywhere }
.area-choices [aria-pressed=true] { border-color: var(--primary); background: var(--muted) }

.tool-choice { display: flex; align-items: center; gap: 0.75rem; width: 100%; padding: 0.6rem 0.9rem; border: 1px solid var(--border); border-radius: var(--radius); background: var(--card) }
.tool-choice .status { white-space: normal }
.tool-choice:hover { border-color: var(--primary) }
.switching { --gap: 0.6rem; overflow-wrap: anywhere }

/* In one column, what someone has to act on comes first. */
@media (width < 60rem) {
  .board-column { display: contents }
  .ticket { order: -3 }
  .tools-down, .closed-area { order: -2 }
  .board:not(.coordinating) :is(.tool-picker, .open-areas) { order: -1 }
}

/* The wall display grows with its screen, so that it can be read from across a site. A name is
   just over 32 pixels on one that's 1920 wide, and a person needs only the height of their name. */
.wall { --name-size: max(1.25rem, 1.7vw); display: flex; flex-direction: column; gap: 0.4em; min-height: 100dvh; padding: 0.5em 0.75em; font-size: max(1rem, 1.1vw); line-height: 1.15 }
.wall > * { margin: 0 }
.wall > header { display: flex; flex-wrap: wrap; align-items: center; justify-content: space-between; gap: 0.5em 1em }
.wall h1 { margin: 0; font-size: 1.5em }
.wall h1 a { text-decoration: none }
.wall :is(h2, h3, strong) { margin: 0; font-size: var(--name-size); font-weight: 700; line-height: 1.15; overflow-wrap: anywhere }
.wall .totals { flex: 0 1 44em; padding-block: 0.25em }
.wall .totals div { display: flex; flex-wrap: wrap; align-items: baseline; justify-content: center; gap: 0 0.5em }

.wall .tools-down { gap: 0.2em 1em; padding: 1em 0.75em 0.4em }
.wall .tools-down ul { grid-template-columns: repeat(auto-fit, minmax(min(19em, 100%), 1fr)) }
.wall .tools-down > p { font-size: 0.8em }
.wall .tools-down li { padding-block: 0.2em; border: 0 }
.wall .tools-down small { font-size: 1em; color: inherit }
.wall .pass-summary { line-height: 1.15 }

.wall .wall-area { gap: 0; overflow: hidden; border: 1px solid var(--border); border-radius: var(--radius); background: var(--card) }
.wall-area > div { display: grid; grid-template-columns: minmax(0, 1fr) }
.wall-area > h2 { display: flex; align-items: center; padding: 0.15em 0.4em; background: #292524; color: #fff }
.wall-area.closed { border-color: var(--stop); box-shadow: 0 0 0 3px var(--stop) }
.wall-area.closed > h2 {
  padding-inline-start: 0.9em;
  background: repeating-linear-gradient(135deg, var(--stop) 0 10px, #fff 10px 20px) left / 0.6em 100% no-repeat, var(--hold);
  color: var(--ink);
}
.wall-row { display: flex; flex-wrap: wrap; align-items: center; gap: 0 1em; padding: 0.1em 0.6em }
.wall-row + .wall-row { border-top: 1px solid var(--border) }
.wall-row > header { min-width: min(21em, 100%) }
.wall-row > header h3 { display: flex; align-items: center; gap: 0.2em; color: light-dark(#1d4f91, #93c5fd) }
.wall-row > :is(ul, ol) { display: flex; flex: 1 1 20em; flex-wrap: wrap; align-content: space-evenly; align-self: stretch; gap: 0.1em 1.2em; min-width: 0; margin: 0; padding: 0; list-style: none }
.wall-row.paused { background: color-mix(in srgb, var(--hold) 25%, transparent) }
.wall-row.paused > h3 { font-weight: 400 }
.tag { display: grid; grid-auto-flow: column; grid-template-rows: auto auto; align-items: center; justify-content: start; gap: 0 0.4em; margin: 0 }
.tag > :first-child, .tag > small:nth-child(2):last-child { grid-row: span 2 }
.tag small { max-width: 17em; overflow: hidden; font-size: 0.75em; text-overflow: ellipsis; white-space: nowrap }
.wall-row > header small { max-width: 11em }

@media (min-width: 60rem) {
  .wall .tools-down { grid-template-columns: 19em minmax(0, 1fr) }
  .wall .tools-down ul { grid-area: 1 / 2 / span 2 }
  .wall .wall-area:has(> h2) { grid-template-columns: 12em minmax(0, 1fr) }
}
