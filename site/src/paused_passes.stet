// The passes that nobody can watch: who has to stop, and who is waiting.
import icons { Icon }
import widgets/relative_time { RelativeTime }
import ../../src/board { Board, Pass }
import ./confirming { ConfirmButton, watch_for_leavers }
import ./pass_parts { EndButton, PassSummary }
import ./switching { SwitchOtherButton }

pub view ToolsDown(site: Board) {
  live stopping = site.passes.filter(pass => pass.status is :must_stop)
  live _leavers = watch_for_leavers(@stopping.filter(it => it.may_confirm).map(it => it.number))

  if not @stopping.is_empty() {
    <section class="tools-down" role="alert">
      <h2><Icon name={icons.octagon_alert}/>"Tools down"</h2>
      <p>
        "Nobody is watching these people now. They may not have seen this, so go and tell them."
      </p>
      <ul class="pass-list">
        for pass in @stopping {
          <li>
            <PassSummary pass={pass}/>
            if pass.may_confirm { <ConfirmButton pass={pass}/> }
            <EndButton pass={pass}/>
          </li>
        }
      </ul>
    </section>
  }
}

pub view WaitingLine(site: Board) {
  live waiting = site.passes.filter(pass => pass.status is :paused)

  <section class="waiting">
    <h2>"Paused, in the order requested"</h2>
    if @waiting.is_empty() {
      <p class="empty">"Nobody is waiting."</p>
    } else {
      <ol class="pass-list card">
        for pass in @waiting {
          <li>
            <PassSummary pass={pass}/>
            <p class="reason">
              <span>{why_paused(site, pass)}</span>
              <small>"Asked " <RelativeTime at={pass.requested} is_past={true}/></small>
            </p>
            <SwitchOtherButton pass={pass}/>
            <EndButton pass={pass}/>
          </li>
        }
      </ol>
    }
  </section>
}

pub fn why_paused(site: Board, pass: Pass) -> Text {
  tool = site.tools.first_where(it => it.id == pass.tool_id) else panic("a pass's tool is listed")
  match tool.by_area.first_where(it => it.area_id == pass.area_id)?.outlook {
    some(:area_closed) => "This area is closed"
    some(:no_leader) if pass.area is none => "No leader here for this tool"
    some(:no_leader) => "No leader for this tool is in sight"
    else => "Its leaders are full"
  }
}
