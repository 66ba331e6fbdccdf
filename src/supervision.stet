// Applies the matching to the leaders who are checked in and the passes that are open.
import ./matching
import ./state { Pass, PassStatus, State }

// Gives every pass the status that it should have now.
pub fn reshuffle(edit site: State) {
  // It changes nothing but statuses, so no pass is lost, added, or given another place in line.
  claim identical(site, State { ..old site, passes: site.passes })
  claim every number: Int {
    is_same_request((old site).passes.row(number), site.passes.row(number))
  }

  for number, leader_id in plan(site) {
    pass = site.passes.get(number) else panic("the plan is for the open passes")
    status = next_status(pass.status, leader_id)
    if status != pass.status { site.passes.put(number, Pass { ..pass, status }) }
  }
}

spec fn is_same_request(before: Pass?, after: Pass?) -> Bool {
  match (before, after) {
    (some(was), some(now)) => was.holder_id == now.holder_id and was.tool_id == now.tool_id
    (none, none) => true
    else => false
  }
}

fn next_status(status: PassStatus, leader_id: Text?) -> PassStatus {
  // Nobody who may have a tool in their hands loses their cover without being told to stop.
  claim if result is :paused { status is :paused }

  if leader_id is some(id) { return :covered(id) }
  if status is :covered(_) { :must_stop } else { status }
}

// Who should watch each open pass, by its number.
pub fn plan(site: State) -> Map<Int, Text?> {
  leader_ids = site.shifts.all().keys()
  watchers = matching.cover(leaders_to_match(site, leader_ids), passes_to_match(site, leader_ids))
  var by_number = Map<Int, Text?>()
  for place, number in site.passes.all().keys() {
    by_number[number] = watchers[place].map(at => copy leader_ids[at])
  }

  by_number
}

fn leaders_to_match(site: State, leader_ids: [Text]) -> List<matching.Leader> {
  leader_ids.map(id => match site.leaders.get(id) {
    some(leader) => matching.Leader { tools: leader.tool_ids, limit: leader.limit }
    none => panic("only a leader is checked in")
  })
}

fn passes_to_match(site: State, leader_ids: [Text]) -> List<matching.Pass> {
  site.passes.all().values().map(pass => matching.Pass {
    tool: pass.tool_id,
    leader: leader_ids.find_where(id => pass.is_watched_by(id)),
  })
}
