// The board at a size for a shared screen, with nothing to press.
import icons { Icon }
import ../../src/board { Board }
import ./board_screen { Totals }
import ./closed_areas { ClosedAreas }
import ./connection { ConnectionWarning }
import ./crews { Crews }
import ./layout { Layout }
import ./paused_passes { ToolsDown, WaitingLine }

view WallScreen() at "/wall" in Layout {
  live current = await Server.board.current()
  live site = for_onlookers(@current)

  task live { await Server.follow_changes() }

  <title>"Wall display"</title>
  <main class="board wall">
    <header>
      <h1><a class="wordmark" href="/"><Icon name={icons.hard_hat}/>"Tool Passes"</a></h1>
      <Totals site={@site}/>
    </header>
    <ConnectionWarning/>
    <ToolsDown site={@site}/>
    <ClosedAreas site={@site}/>
    <div class="with-side">
      <Crews site={@site}/>
      <WaitingLine site={@site}/>
    </div>
  </main>
}

// Whoever signed the screen in isn't the one who is reading it.
fn for_onlookers(take site: Board) -> Board {
  for edit pass in site.passes {
    (pass.is_mine, pass.may_end, pass.may_confirm) = (false, false, false)
  }

  for edit leader in site.leaders { leader.may_check_in_or_out = false }

  site.may_reopen = false
  site
}
