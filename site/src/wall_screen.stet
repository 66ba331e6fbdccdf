// The board at a size for a shared screen, with nothing to press.
import icons { Icon }
import widgets/relative_time { RelativeTime }
import ../../src/board { Area, Board, Leader, Pass }
import ./board_facts { crew_of, has_several_areas, is_in_crew }
import ./connection { KeepInTouch, OutOfDateWarning }
import ./layout { Layout }
import ./news
import ./paused_passes { ToolsDown, why_paused }
import ./totals { Totals }

view WallScreen() at "/wall" in Layout {
  live sent_board = await Server.board.current()
  live board_news = news.follow_board(@sent_board)
  live site = for_onlookers(@board_news.newest)

  task live { await Server.follow_changes() }

  <KeepInTouch/>
  <title>"Wall display"</title>
  <main class="board wall">
    <header>
      <h1><a class="wordmark" href="/"><Icon name={icons.hard_hat}/>"Tool Passes"</a></h1>
      <Totals site={@site}/>
    </header>
    <OutOfDateWarning/>
    <ToolsDown site={in_area_order(@site)}/>
    if not @site.leaders.any(leader => leader.is_checked_in) {
      <p class="empty">"No leader is checked in, so no pass can be used."</p>
    }
    for area in @site.areas { <WallArea site={@site} area={area}/> }
  </main>
}

// Whoever signed the screen in isn't the one who is reading it.
fn for_onlookers(take site: Board) -> Board {
  for edit pass in site.passes {
    (pass.is_mine, pass.may_switch, pass.may_end, pass.may_confirm) = (false, false, false, false)
  }

  site
}

fn in_area_order(take site: Board) -> Board {
  site.passes.sort_by(pass => site.areas.find_where(area => area.id == pass.area_id) else 0)
  site
}

// An open area with nobody to list is left out, to keep the others on the screen.
view WallArea(site: Board, area: Area) {
  live passes = site.passes.filter(pass => pass.area_id == area.id)
  live paused = @passes.filter(pass => pass.status is :paused)
  live leaders = site.leaders.filter(leader => {
    leader.post?.area_id == area.id or @passes.any(pass => is_in_crew(pass, leader))
  })

  if area.is_closed or not @leaders.is_empty() or not @paused.is_empty() {
    // Each row takes a tenth of whatever height is left over.
    <section
      class="wall-area"
      class.closed={area.is_closed}
      style.flex-grow="{F64(@leaders.size + @paused.size.ceil_div(3)) / 10.0}"
      aria-label={area.name}
    >
      if area.is_closed {
        <h2>"{area.name} is closed"</h2>
      } else if has_several_areas(site) {
        <h2>{area.name}</h2>
      }
      <div>
        for leader in @leaders { <WallCrew site={site} area={area} leader={leader}/> }
        if not @paused.is_empty() { <WallLine site={site} paused={@paused}/> }
      </div>
    </section>
  }
}

// The part of a leader's crew that's in one area.
view WallCrew(site: Board, area: Area, leader: Leader) {
  live watched = crew_of(site, leader)
  live elsewhere = if leader.post?.area_id == area.id { none } else { copy leader.area }

  <article class="wall-row" aria-label="{leader.name}'s crew">
    <header class="tag">
      <h3><Icon name={icons.hard_hat}/>{leader.name}</h3>
      <small>
        "{@watched.size} of {leader.limit}" if @elsewhere is some(name) { ", stands at {name}" }
      </small>
      <small>{leader.tools.join(", ")}</small>
    </header>
    <ul>
      for pass in @watched if pass.area_id == area.id {
        <li class="tag">
          <strong>{pass.holder}</strong>
          <small>"{pass.tool} · #{pass.number}"</small>
          if pass.moved_from is not none { <small class="primary">"Moved to this leader"</small> }
        </li>
      }
    </ul>
  </article>
}

view WallLine(site: Board, paused: List<Pass>) {
  <article class="wall-row paused">
    <h3>"Paused"</h3>
    <ol>
      for pass in paused {
        <li class="tag">
          <strong>{pass.holder}</strong>
          <small>
            "{pass.tool} · #{pass.number} · " <RelativeTime at={pass.requested} is_past={true}/>
          </small>
          <small>{why_paused(site, pass)}</small>
        </li>
      }
    </ol>
  </article>
}
