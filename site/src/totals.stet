// The site's counts, for the board and the wall display.
import ../../src/board { Board }

pub view Totals(site: Board) {
  live working = site.passes.count(pass => pass.status is :covered(_))
  live paused = site.passes.count(pass => pass.status is :paused)
  live present = site.leaders.filter(leader => leader.is_checked_in)

  <dl class="totals">
    <div><dt>"Working"</dt><dd>"{@working}"</dd></div>
    <div><dt>"Paused"</dt><dd>"{@paused}"</dd></div>
    <div><dt>"Leaders in"</dt><dd>"{@present.size}"</dd></div>
    <div><dt>"Free places"</dt><dd>"{@present.sum(leader => leader.limit) - @working}"</dd></div>
  </dl>
}
