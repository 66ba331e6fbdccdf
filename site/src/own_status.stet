// Decides all that the viewer is told about their own pass: whether the alarm is on, which cards
// they get, and whether the pass is green or red. The views only draw these answers.
//
// `me` and the board come in separate replies, and either may have the later news. So it takes
// just one of them to say stop, and both to say go.
import ../../src/account { Me }
import ../../src/board { Board, Leader, Pass }
import ./connection
import ./news

// ## The alarm

// The viewer's reasons to put their tool down. They may have both, and each ends separately.
pub data Alarm { is_under_tools_down: Bool, ended_pass: Int? }

pub fn alarm(me: Me) -> Alarm {
  Alarm { is_under_tools_down: me.must_stop, ended_pass: me.ended_pass }
}

pub fn Alarm.is_on(self) -> Bool { @is_under_tools_down or @ended_pass is not none }

// A request ends an alarm, so only a switch leaves someone with both that and a pass.
fn was_switched(me: Me) -> Bool { me.ended_pass is not none and me.pass_number is not none }

pub fn why_ended(me: Me) -> Text {
  if was_switched(me) { "A coordinator switched your pass." } else { "Your pass was ended." }
}

// ## The cards on the board

pub data Cards {
  ended_pass: Int? = none,  // This one is always red.
  pass: Pass? = none,
  shift: Leader? = none,
  has_tool_picker: Bool = false,
}

pub fn cards(site: Board, me: Me) -> Cards {
  // The new pass is hidden until they've dismissed the alarm for the old one.
  if was_switched(me) { return Cards { ended_pass: me.ended_pass } }

  // Nobody leads and holds a pass at once, so each hides the way to the other. The board may still
  // have a pass that has ended.
  pass = site.passes.first_where(it => it.is_mine)
  if pass is not none and me.ended_pass is none { return Cards { pass } }

  shift = copy site.leaders.first_where(leader => leader.is_me)
  Cards { ended_pass: me.ended_pass, shift, has_tool_picker: shift?.is_checked_in != true }
}

// ## Green or red

pub type Signal =
  | go(leader_id: Text)  // Green.
  | stop                 // Red.
  | wait
  | checking     // The board says covered, but the page is still loading.
  | unconfirmed  // The board says covered, but that may be out of date.

pub fn signal(pass: Pass, me: Me) -> Signal {
  if me.must_stop { return :stop }
  match pass.status {
    :must_stop => :stop
    :paused => :wait
    :covered(_) if connection.is_loading => :checking
    :covered(leader_id) if is_confirmed(pass.number, leader_id) => :go(leader_id)
    :covered(_) => :unconfirmed
  }
}

// A small reply may get through where the board's doesn't, so this asks the one that keeps the page
// in touch.
fn is_confirmed(pass_number: Int, leader_id: Str) -> Bool {
  heard = news.last_word_on_me else return false
  not connection.is_behind and heard.pass_number == pass_number and heard.watched_by == leader_id
}
