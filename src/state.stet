// What the server saves. Rows are held in memory, and each change is synced to a log on disk before
// the reply is sent.
part enforcement

import server/members
import server/private_rows { Private }
import server/saved_state
import server/store
import ./alarms { Alarm, AlarmIndexes }
import ./change_rules
import ./every_change
import ./names { NameIndexes }
import ./order_check
import ./promises { is_consistent }
import ./quota
import ./roles { Role }
import ./site_rules

// A form shows the message that follows each `where`.
pub type UserName = Text
  where not it.is_blank() and it.char_count() <= 100, "Enter a name of up to 100 characters."

pub type ToolName = Text
  where not it.is_blank() and it.char_count() <= 40, "Name the tool in up to 40 characters."

// Chooses a tool's picture.
pub type ToolKind = saw | height | drill | nailer | masonry | machine | other

pub data Tool { name: ToolName, kind: ToolKind }

pub type AreaName = Text
  where not it.is_blank() and it.char_count() <= 40, "Name the area in up to 40 characters."

// `close_count` is how often anyone has pressed Close, even while it was closed.
pub data Area { name: AreaName, is_closed: Bool = false, close_count: Int = 0 }

pub const most_areas = 20

// The area that a site starts with. Rows that were saved before there were areas are in this one.
pub const first_area_id = "main"

fn first_areas() -> Map<Text, Area> {
  var areas = Map<Text, Area>()
  areas[first_area_id] = Area { name: "Main site" }
  areas
}

// Whether two areas are in sight of each other. With no row, they aren't.
pub data Sightline { is_clear: Bool = false, times_blocked: Int = 0 }

// Each pair has just one row, so sight goes both ways.
pub fn sightline_key(one_id: Str, other_id: Str) -> (Text, Text) {
  if one_id < other_id { (one_id, other_id) } else { (other_id, one_id) }
}

pub type Limit = Int where 1 <= it <= 50, "Choose a number from 1 to 50."

// What a coordinator has recorded that someone may supervise.
pub data Leader { tool_ids: List<Text>, limit: Limit }

// A leader who went home without checking out mustn't cover tomorrow's passes, and nor should a
// forgotten pass be first in tomorrow's line. So each ends by itself after this long.
const working_day = 12h

// Someone who has been told to stop stays on the board this long, so that word can reach them.
const time_to_stop = 1h

// A leader has one of these for as long as they're checked in.
pub data Shift { started: Moment, area_id: Text = first_area_id, move_count: Int = 0 }

// The rules about ending a shift or a pass rest on each `ends`, so those have claims of their own.
pub fn Shift.ends(self) -> Moment {
  claim result == @started + 12h

  @started + working_day
}

pub data ShiftIndexes { ends: store.Due }

pub ShiftIndexes is store.Indexes<Text, Shift> {
  fn add_keys(edit self, _id: Text, shift: Shift) { @ends.add(shift.ends()) }
}

// A pass that isn't covered is paused. If it has lost its cover, it's `must_stop` until someone
// confirms that the tool is down.
pub type PassStatus = covered(leader_id: Text) | must_stop | paused

pub data Pass {
  holder_id: Text,
  tool_id: Text,
  area_id: Text = first_area_id,
  requested: Moment,
  status: PassStatus = :paused,
  moved_from: Text? = none,      // The name of its last leader, if it came straight from them.
  last_stopped: Moment? = none,  // When it last lost its cover.
  // The numbers of the passes that led to it, by switch after switch.
  switched_from: List<Int> = [],
}

// What a pass is for, which is all that decides who may watch it.
pub data Work { tool_id: Text, area_id: Text }

pub fn Pass.work(self) -> Work { Work { tool_id: @tool_id, area_id: @area_id } }

// A pass that's in use doesn't end by itself, since nobody would be told to stop its holder.
pub fn Pass.ends(self) -> Moment? {
  claim (result is none) == (@status is :covered(_))
  claim if result is some(end) { end >= @requested + 12h }
  claim if result is some(end) and @last_stopped is some(stop) { end >= stop + 1h }

  if @status is :covered(_) { return none }
  stopped = @last_stopped else return @requested + working_day
  max(@requested + working_day, stopped + time_to_stop)
}

pub fn Pass.is_overdue(self, now: Moment) -> Bool { @ends() is some(end) and end <= now }

pub fn Pass.is_watched_by(self, person_id: Str) -> Bool {
  @status is :covered(leader_id) and leader_id == person_id
}

pub data PassIndexes { holder: store.Index<Text>, ends: store.Due }

pub PassIndexes is store.Indexes<Int, Pass> {
  fn add_keys(edit self, _number: Int, pass: Pass) {
    @holder.add_unique(pass.holder_id)  // Nobody holds two passes.
    @ends.add(pass.ends())
  }
}

pub type Event =
  | checked_in
  | checked_out
  | renamed
  | training_changed
  | requested
  | covered
  | moved
  | stopped
  | tool_down
  | ended
  | sight_changed
  | changed_area
  | area_closed
  | area_reopened
  | switched

// An entry has names as they were at the time, so it outlasts a renaming or a removal.
pub data LogEntry { person: Text, event: Event, detail: Text, caused_by: Text }

pub type LogKey = (Moment, Text)  // An entry's time and id.

pub type State {
  // By person id. Show these to others, and not email addresses.
  pub names: store.Table<Text, UserName, store.InMemory, NameIndexes> = store.Table(),
  pub tools: store.Table<Text, Tool> = store.Table(),  // by id
  // By id. A table would start empty, and these are few enough for each change to copy.
  pub areas: Map<Text, Area> = first_areas(),
  pub sightlines: store.Table<(Text, Text), Sightline> = store.Table(),  // by `sightline_key`
  pub leaders: store.Table<Text, Leader> = store.Table(),                // by person id
  // by person id
  pub shifts: store.Table<Text, Shift, store.InMemory, ShiftIndexes> = store.Table(),
  pub last_check_outs: store.Table<Text, Moment> = store.Table(),  // by person id

  // The passes that are still open. They're numbered in the order requested, and a number is never
  // used again, so a screen that's out of date can't act on someone's newer pass.
  pub passes: store.Table<Int, Pass, store.InMemory, PassIndexes> = store.Table(),
  pub last_pass_number: Int = 0,
  // by person id
  pub alarms: store.Table<Text, Alarm, store.InMemory, AlarmIndexes> = store.Table(),
  pub board_revision: Int = 0,  // Counts the changes to any pass.
  // By person id. Each counts the changes to that person's pass or alarm.
  pub own_revisions: store.Table<Text, Int> = store.Table(),

  pub log: store.Table<LogKey, Private<LogEntry>> = store.Table(),
  pub log_bytes: Int = 0,  // The total of `access.log_entry_bytes`.
  pub log_dropped_through: Moment? = none,  // The time of the latest entry that has been dropped.
  pub tallies: store.Table<Text, quota.Tally> = store.Table(),  // by person id
}

pub State is store.Tables

pub fn State.name_of(self, person_id: Str) -> Text { @names.get(person_id) else "" }

pub fn State.revision_for(self, person_id: Str) -> Int { @own_revisions.get(person_id) else 0 }

pub fn State.tool_name(self, tool_id: Str) -> Text { @tools.get(tool_id)?.name else "" }

pub fn State.area_name(self, area_id: Str) -> Text { @areas.get(area_id)?.name else "" }

pub fn State.sightline(self, one_id: Str, other_id: Str) -> Sightline {
  @sightlines.get(sightline_key(one_id, other_id)) else Sightline {}
}

pub fn State.is_open(self, area_id: Str) -> Bool { @areas.get(area_id)?.is_closed == false }

// Whether a leader who stands in one area can cover passes in the other.
pub fn State.is_in_view(self, from_id: Str, area_id: Str) -> Bool {
  claim result == promises.is_in_view(self, from_id, area_id)

  @is_open(area_id) and (from_id == area_id or @sightline(from_id, area_id).is_clear)
}

pub fn State.areas_in_view(self, from_id: Str) -> List<Text> {
  claim every id: Text { result.has(id) == promises.is_in_view(self, from_id, id) }

  @areas.keys().filter(id => @is_in_view(from_id, id))
}

pub fn State.pass_held_by(self, person_id: Str) -> Int? {
  @passes.find(it => it.holder, person_id).map(((number, _)) => number)
}

pub const database = saved_state.Database<State>.new()

// Users sign in with an email address that they've shown is theirs. Their session is in a cookie.
pub const store_options: saved_state.Options = saved_state.Options {
  members: members.Options {
    token_transport: :cookie,
    names: :confirmed_emails,
    // So that an admin who leaves can be removed by another.
    top_role: Role.admin.rank(),
  },
}
