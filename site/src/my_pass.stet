// Draws the viewer's own pass, and the list of tools that they ask for one from. own_status.stet
// decides what's shown.
import icons { Icon }
import widgets/dialog
import ../../src/account { Me }
import ../../src/board { Board, Pass }
import ../../src/passes
import ./board_facts { has_several_areas }
import ./my_shift { MyShift }
import ./own_status { Signal, why_ended }
import ./pass_parts { placed }
import ./paused_passes { why_paused }
import ./switching { SwitchButton }
import ./tool_choices { ToolChoices }
import ./tool_icon { ToolIcon }

pub view MyCards(site: Board, me: Me) {
  live cards = own_status.cards(site, me)

  if @cards.ended_pass is some(number) { <EndedPass site={site} me={me} number={number}/> }
  if @cards.pass is some(pass) {
    <MyPass site={site} pass={pass} signal={own_status.signal(pass, me)}/>
  }
  if @cards.shift is some(leader) { <MyShift site={site} leader={leader}/> }
  if @cards.has_tool_picker { <ToolPicker site={site} my_id={me.id}/> }
}

// This is meant to be read at arm's length, so its color and its heading each say whether to work.
view MyPass(site: Board, pass: Pass, signal: Signal) {
  <section
    class="ticket"
    class.go={signal is :go(_)}
    class.stop={signal is :stop}
    aria-label="Your pass"
  >
    <header>
      <ToolIcon kind={pass.kind}/>
      <strong>{placed(pass.tool, pass.area)}</strong>
      <span>"#{pass.number}"</span>
    </header>
    <div role="status"><Instruction site={site} pass={pass} signal={signal}/></div>
    if signal is :stop {
      <button on.click={await Server.passes.confirm_tool_down(pass.number, pass.last_stopped)}>
        "My tool is down"
      </button>
    } else {
      <SwitchButton pass={pass}/>
      <button on.click={await return_pass(pass)}>"Return my pass"</button>
    }
  </section>
}

view EndedPass(site: Board, me: Me, number: Int) {
  <section class="ticket stop" aria-label="Your pass">
    <div role="status">
      <h2><Icon name={icons.octagon_alert}/>"Put your tool down"</h2>
      <p>{why_ended(me)}</p>
      if site.passes.first_where(it => me.pass_number == it.number) is some(pass) {
        <p>"It's now for {placed(pass.tool, pass.area)}."</p>
      }
    </div>
    <button on.click={await Server.passes.dismiss_alarm(number)}>"Dismiss"</button>
  </section>
}

// Someone who is waiting is asked first, since a slip of the thumb would cost them their place.
fn return_pass(take pass: Pass) {
  if pass.status is :paused {
    is_sure = await dialog.confirm("Give up your place in line?", accept: "Give it up")
    if not is_sure { return }
  }

  await Server.passes.end(pass.number)
}

view Instruction(site: Board, pass: Pass, signal: Signal) {
  match signal {
    :checking => {
      <h2><Icon name={icons.hourglass}/>"Checking your pass"</h2>
      <p>"Don't start until it's green."</p>
    }
    :unconfirmed => {
      <h2><Icon name={icons.wifi_off}/>"Check with a leader"</h2>
      <p>"This device can't tell whether you're still being watched."</p>
    }
    :go(leader_id) => {
      leader = site.leaders.first_where(it => it.id == leader_id) else return
      <h2><Icon name={icons.circle_check}/>"Work with {leader.name}"</h2>
      if pass.moved_from is some(last_leader) {
        // Their new leader may be in another area, and the pass isn't good there.
        advice = match pass.area {
          some(area) => "Stay at {area}, and check that {leader.name} can see you"
          none => "Find {leader.name}"
        }

        <p>"You've been moved from {last_leader}. {advice} before you carry on."</p>
      } else {
        <p>"Stay where they can see you."</p>
      }
    }
    :stop => {
      <h2><Icon name={icons.octagon_alert}/>"Put your tool down"</h2>
      is_closed = site.areas.any(area => area.id == pass.area_id and area.is_closed)
      reason = if is_closed { "This area is closed" } else { "No leader can watch you now" }
      <p>"{reason}. You keep your place in line."</p>
    }
    :wait => {
      <h2><Icon name={icons.hourglass}/>"Please wait"</h2>
      <p>"{why_paused(site, pass)}. {place_in_line(site, pass)}"</p>
    }
  }
}

fn place_in_line(site: Board, pass: Pass) -> Text {
  ahead = site.passes.count(other => {
    other.number < pass.number
      and (other.tool_id, other.area_id) == (pass.tool_id, pass.area_id)
      and other.status is not :covered(_)
  })

  place = if ahead == 0 { "first" } else { "number {ahead + 1}" }
  "You're {place} in line for {placed("it", pass.area)}."
}

view ToolPicker(site: Board, my_id: Text) {
  <section class="tool-picker">
    <h2>"Request a pass"</h2>
    if site.tools.is_empty() {
      <p class="empty">"No tools have been listed yet."</p>
    } else {
      <p class="muted">"You have no pass right now."</p>
      <ToolChoices
        site={site}
        tools={site.tools}
        on.pick={
          area_id = if has_several_areas(site) { some(value.area_id) } else { none }
          _ = await Server.passes.request(my_id, value.tool_id, area_id)
        }
      />
    }
  </section>
}
