// The first screen, which everyone on the site shares.
import ../../src/account { Me }
import ../../src/board { Board }
import ./closed_areas { ClosedAreas, OpenAreas }
import ./crews { AwayLeaders, Crews }
import ./desk { DeskButtons, FirstSteps }
import ./layout { Shell }
import ./my_pass { MyCards }
import ./news
import ./own_status
import ./paused_passes { ToolsDown, WaitingLine }
import ./switching { SwitchDialog }
import ./totals { Totals }

view BoardScreen() at "/" in Shell {
  live sent_board = await Server.board.current()
  live sent_me = await Server.account.me()
  live board_news = news.follow_board(@sent_board)
  live my_news = news.follow_me(@sent_me)

  <SiteBoard site={@board_news.newest} me={@my_news.newest}/>
}

view SiteBoard(site: Board, me: Me) {
  <title>"Site board"</title>
  <header>
    <h1>"Site board"</h1>
    <div class="row">
      <a class="button ghost wide-only" href="/wall">"Wall display"</a>
      if me.is_coordinator { <DeskButtons site={site}/> }
    </div>
  </header>
  if me.is_coordinator and site.leaders.is_empty() { <FirstSteps/> }
  <div class="with-side board" class.coordinating={me.is_coordinator}>
    <div class="board-column">
      <ToolsDown site={site}/>
      <ClosedAreas site={site}/>
      <Totals site={site}/>
      <Crews site={site}/>
      <WaitingLine site={site}/>
    </div>
    <div class="board-column">
      <MyCards site={site} me={me}/>
      <AwayLeaders site={site}/>
      <OpenAreas site={site}/>
    </div>
  </div>

  // The key closes it when the viewer gets an alarm, which it would hide.
  <SwitchDialog key={own_status.alarm(me)} site={site}/>
}
