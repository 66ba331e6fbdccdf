// The first screen, which everyone on the site shares.
import ./layout { Shell }

view BoardScreen() at "/" in Shell {
  <title>"Site board"</title>
  <h1>"Site board"</h1>
}
