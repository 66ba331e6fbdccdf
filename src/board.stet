// The board, which shows everyone who is signed in the whole site as it is now.
import unicode
import server/backend { Now, User }
import ./access
import ./areas
import ./shifts
import ./shifts { Post }
import ./state { State, Work }
import ./supervision { Capacity }
import ./tools
import ./tools { ToolKind }

pub type PassStatus = state.PassStatus

pub data Pass {
  key number: Int,
  holder: Text,
  tool_id: Text,
  tool: Text,
  kind: ToolKind,
  area_id: Text,
  area: Text?,  // Its name, if there are several.
  requested: Moment,
  status: PassStatus,
  moved_from: Text?,
  last_stopped: Moment?,
  is_mine: Bool,
  may_switch: Bool,
  may_end: Bool,
  may_confirm: Bool,
}

pub data Leader {
  key id: Text,
  name: Text,
  tools: List<Text>,
  limit: Int,
  is_checked_in: Bool,
  post: Post?,
  area: Text?,  // The name of the one that they stand in, if there are several.
  last_check_out: Moment?,
  is_me: Bool,
  may_check_in_or_out: Bool,  // It also says whether the viewer may move them.
}

// What would become of a pass that was requested now. Only a switch's preview gives the last.
pub type Outlook = has_room | leaders_full | no_leader | area_closed | too_many_changes

pub data ToolInArea { area_id: Text, outlook: Outlook, waiting: Int }
pub data Tool { key id: Text, name: Text, kind: ToolKind, by_area: List<ToolInArea> }

pub data Area { key id: Text, name: Text, is_closed: Bool, close_count: Int }

// The passes are in the order requested, and the rest are by name.
pub data Board {
  revision: Int,  // It's higher in a reply that has later news of any pass.
  passes: List<Pass>,
  leaders: List<Leader>,
  tools: List<Tool>,
  areas: List<Area>,
  may_close: Bool,
  may_reopen: Bool,
}

export query current(user: User, db: State) -> Board {
  claim if succeeds { shows_every_pass(db, user, result.passes) }

  (all_tools, capacity) = (tools.by_name(db), supervision.capacity(db))
  leaders = db.leaders.all().map(row => shown_leader(db, user, all_tools, row.key(), row.value()))
  Board {
    revision: db.board_revision,
    passes: db.passes.all().to_list().map(((number, pass)) => shown_pass(db, user, number, pass)),
    leaders: leaders.sorted_by(leader => unicode.name_key(leader.name)),
    tools: all_tools.map(tool => shown_tool(db, capacity, tool)),
    areas: areas.by_name(db).map(area => shown_area(db, area.id)),
    may_close: access.may_close(db, user),
    may_reopen: access.is_coordinator(user),
  }
}

// Each tool as it would be for the holder of this pass, if they switched to it. There are none if
// the pass can't be switched.
export query preview_switch(user: User, db: State, now: Now, number: Int) -> List<Tool> {
  pass = db.passes.get(number) else return []
  access.check_switch(user, pass)
  if pass.status is :must_stop { return [] }

  // The new pass would go to the back, so the place that it leaves is offered to the line first.
  var trial = copy db

  // allow(lost-edit): This is only a preview.
  trial.passes.remove(number)
  capacity = supervision.capacity_after_reshuffle(trial)
  is_at_daily_limit = access.has_used_up_changes(db, user, now)
  tools.by_name(db).map(tool => as_offer(shown_tool(db, capacity, tool), pass, is_at_daily_limit))
}

fn as_offer(take tool: Tool, pass: state.Pass, is_at_daily_limit: Bool) -> Tool {
  for edit here in tool.by_area {
    if (tool.id, here.area_id) == (pass.tool_id, pass.area_id) {
      // Picking what they already have changes nothing.
      if pass.status is :covered(_) { here.outlook = :has_room }
    } else if is_at_daily_limit {
      here.outlook = :too_many_changes
    }
  }

  tool
}

// They're in order and have their saved statuses, so whoever has to stop is sent word of it.
spec fn shows_every_pass(db: State, user: User, shown: [Pass]) -> Bool {
  shown.size == db.passes.entries().size and every place, entry in db.passes.entries() {
    shown[place].number == entry.0
      and shown[place].status == entry.1.status
      and shown[place].tool_id == entry.1.tool_id
      and shown[place].area_id == entry.1.area_id
      and shown[place].is_mine == (entry.1.holder_id == user.id)
  }
}

fn shown_pass(db: State, user: User, number: Int, pass: state.Pass) -> Pass {
  tool = db.tools.get(pass.tool_id) else panic("a pass's tool can't be removed")
  Pass {
    number,
    holder: db.name_of(pass.holder_id),
    tool_id: pass.tool_id,
    tool: tool.name,
    kind: tool.kind,
    area_id: pass.area_id,
    area: areas.label(db, pass.area_id),
    requested: pass.requested,
    status: pass.status,
    moved_from: pass.moved_from,
    last_stopped: pass.last_stopped,
    is_mine: pass.holder_id == user.id,
    may_switch: access.may_act_for(user, pass.holder_id) and pass.status is not :must_stop,
    may_end: access.may_end(user, pass),
    may_confirm: access.may_confirm(db, user, pass),
  }
}

fn shown_leader(
  db: State,
  user: User,
  all_tools: [tools.Tool],
  id: Str,
  leader: state.Leader,
) -> Leader {
  their_tools = all_tools.filter(tool => leader.tool_ids.has(tool.id))
  Leader {
    id,
    name: db.name_of(id),
    tools: their_tools.map(tool => Text(tool.details.name)),
    limit: leader.limit,
    is_checked_in: db.shifts.has(id),
    post: db.shifts.get(id).map(shift => shifts.post_of(shift)),
    area: if db.shifts.get(id) is some(shift) { areas.label(db, shift.area_id) } else { none },
    last_check_out: db.last_check_outs.get(id),
    is_me: id == user.id,
    may_check_in_or_out: access.may_act_for(user, id),
  }
}

fn shown_area(db: State, id: Str) -> Area {
  saved = db.areas.get(id) else panic("that's one of the site's areas")
  Area { id, name: saved.name, is_closed: saved.is_closed, close_count: saved.close_count }
}

fn shown_tool(db: State, capacity: Capacity, tool: tools.Tool) -> Tool {
  by_area = db.areas.keys().map(area_id => ToolInArea {
    area_id,
    outlook: outlook(db, capacity, Work { tool_id: tool.id, area_id }),
    waiting: capacity.waiting_for(Work { tool_id: tool.id, area_id }),
  })

  Tool { id: tool.id, name: tool.details.name, kind: tool.details.kind, by_area }
}

fn outlook(db: State, capacity: Capacity, work: Work) -> Outlook {
  if not db.is_open(work.area_id) { return :area_closed }
  if not capacity.has_leader_for(work) { return :no_leader }
  if capacity.has_room_for(work) { :has_room } else { :leaders_full }
}
