// Applies the matching to the leaders who are checked in and the passes that are open.
import ./matching
import ./state { Pass, PassStatus, State }

// Gives every pass the status that it should have now. `before` still has the names of any leaders
// whom this change has removed.
pub fn reshuffle(before: State, edit site: State) {
  // It changes nothing but statuses, so no pass is lost, added, or given another place in line.
  claim identical(site, State { ..old site, passes: site.passes })
  claim every number: Int {
    is_same_request((old site).passes.row(number), site.passes.row(number))
  }

  // Whoever loses their cover is told to stop, and it never says that a tool is down.
  claim every number: Int {
    if site.passes.row(number)?.status == :paused {
      (old site).passes.row(number)?.status == :paused
    }
  }

  for number, leader_id in plan(site) {
    pass = site.passes.get(number) else panic("the plan is for the open passes")
    status = next_status(pass.status, leader_id)
    if status == pass.status { continue }
    moved_from = match (pass.status, status) {
      (:covered(last_id), :covered(_)) => some(before.name_of(last_id))
      else => none
    }

    site.passes.put(number, Pass { ..pass, status, moved_from })
  }
}

spec fn is_same_request(before: Pass?, after: Pass?) -> Bool {
  match (before, after) {
    (some(was), some(now)) => was.holder_id == now.holder_id
      and was.tool_id == now.tool_id
      and was.requested == now.requested
    (none, none) => true
    else => false
  }
}

fn next_status(status: PassStatus, leader_id: Text?) -> PassStatus {
  // Nobody who may have a tool in their hands loses their cover without being told to stop.
  claim if result is :paused { status is :paused }

  if leader_id is some(id) { return :covered(id) }
  if status is :covered(_) { :must_stop } else { status }
}

// Who should watch each open pass, by its number. `without` names a leader to leave out.
pub fn plan(site: State, without: Str? = none) -> Map<Int, Text?> {
  leader_ids = site.shifts.all().keys().filter(id => without != id)
  watchers = matching.cover(leaders_to_match(site, leader_ids), passes_to_match(site, leader_ids))
  var by_number = Map<Int, Text?>()
  for place, number in site.passes.all().keys() {
    by_number[number] = watchers[place].map(at => copy leader_ids[at])
  }

  by_number
}

// Whether a pass for this tool would be covered, if it were requested now.
pub fn has_room_for(site: State, tool_id: Str) -> Bool {
  leader_ids = site.shifts.all().keys()
  matching.has_room_for(
    leaders_to_match(site, leader_ids),
    passes_to_match(site, leader_ids),
    tool_id,
  )
}

fn leaders_to_match(site: State, leader_ids: [Text]) -> List<matching.Leader> {
  leader_ids.map(id => match site.leaders.get(id) {
    some(leader) => matching.Leader { tools: leader.tool_ids, limit: leader.limit }
    none => panic("only a leader is checked in")
  })
}

fn passes_to_match(site: State, leader_ids: [Text]) -> List<matching.Pass> {
  site.passes.all().values().map(pass => matching.Pass {
    tool: pass.tool_id,
    leader: leader_ids.find_where(id => pass.is_watched_by(id)),
  })
}
