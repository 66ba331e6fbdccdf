// The first screen, which everyone on the site shares.
import ../../src/account { Me }
import ../../src/board { Board, Pass }
import ./closed_areas { ClosedAreas, OpenAreas }
import ./crews { AwayLeaders, Crews }
import ./desk { DeskButtons, FirstSteps }
import ./layout { Shell }
import ./my_pass { EndedPass, MyPass, ToolPicker }
import ./my_shift { MyShift }
import ./news
import ./paused_passes { ToolsDown, WaitingLine }
import ./stop_alarm { was_switched }
import ./switching { SwitchDialog }

view BoardScreen() at "/" in Shell {
  live sent_board = await Server.board.current()
  live sent_me = await Server.account.me()
  live newest_board = news.newest_board(@sent_board)
  live newest_me = news.newest_me(@sent_me)
  live site = @newest_board.value
  live me = @newest_me.value

  <title>"Site board"</title>
  <header>
    <h1>"Site board"</h1>
    <div class="row">
      <a class="button ghost wide-only" href="/wall">"Wall display"</a>
      if @me.is_coordinator { <DeskButtons site={@site}/> }
    </div>
  </header>
  if @me.is_coordinator and @site.leaders.is_empty() { <FirstSteps/> }
  <div class="with-side board" class.coordinating={@me.is_coordinator}>
    <div class="board-column">
      <ToolsDown site={@site}/>
      <ClosedAreas site={@site}/>
      <Totals site={@site}/>
      <Crews site={@site}/>
      <WaitingLine site={@site}/>
    </div>
    <div class="board-column">
      <Mine site={@site} me={@me}/>
      <AwayLeaders site={@site}/>
      <OpenAreas site={@site}/>
    </div>
  </div>

  // The key closes it when the viewer gets an alarm, which it would hide.
  <SwitchDialog key={(@me.must_stop, @me.ended_pass else 0)} site={@site}/>
}

// Nobody leads and holds a pass at once, so each hides the way to the other.
view Mine(site: Board, me: Me) {
  live as_leader = site.leaders.first_where(leader => leader.is_me)

  // Back shows the board as it was left, so `me` may have later news.
  if me.ended_pass is some(number) { <EndedPass site={site} me={me} number={number}/> }
  if me.ended_pass is none and site.passes.first_where(it => it.is_mine) is some(pass) {
    status = if me.must_stop { :must_stop } else { pass.status }
    <MyPass site={site} pass={Pass { ..pass, status }}/>
  } else if not was_switched(me) {
    if @as_leader is some(leader) { <MyShift site={site} leader={leader}/> }
    if @as_leader?.is_checked_in != true { <ToolPicker site={site} my_id={me.id}/> }
  }
}

pub view Totals(site: Board) {
  live working = site.passes.count(pass => pass.status is :covered(_))
  live paused = site.passes.count(pass => pass.status is :paused)
  live present = site.leaders.filter(leader => leader.is_checked_in)

  <dl class="totals">
    <div><dt>"Working"</dt><dd>"{@working}"</dd></div>
    <div><dt>"Paused"</dt><dd>"{@paused}"</dd></div>
    <div><dt>"Leaders in"</dt><dd>"{@present.size}"</dd></div>
    <div><dt>"Free places"</dt><dd>"{@present.sum(leader => leader.limit) - @working}"</dd></div>
  </dl>
}
