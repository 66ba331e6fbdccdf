// Applies the matching to the leaders who are checked in and the passes that are open.
part supervision_proofs

import ./matching
import ./promises { crews, is_fair, is_safe, line, work_of }
import ./state { Pass, PassStatus, State, Work }

// Gives every pass the status that it should have now. `before` still has the names and shifts of
// any leaders whom this change has removed.
pub fn reshuffle(before: State, edit site: State, now: Moment) {
  claim is_safe(site, crews(site))
  claim is_fair(site, crews(site))

  // It changes nothing but statuses, so no pass is lost, added, or given another place in line.
  claim identical(site, State { ..old site, passes: site.passes })
  claim every number: Int {
    is_same_request((old site).passes.row(number), site.passes.row(number))
  }

  // Whoever loses their cover is told to stop, and it never says that a tool is down.
  claim every number: Int {
    if site.passes.row(number)?.status == :paused {
      (old site).passes.row(number)?.status == :paused
    }
  }

  watchers = plan(site)
  open = site.passes.all().to_list()
  for place, (number, pass) in open {
    invariant site.passes.entries().size == open.size
    invariant every at in 0..open.size { site.passes.entries()[at].0 == open[at].0 }
    invariant every at in place..open.size {
      identical(site.passes.row(open[at].0), some(open[at].1))
    }

    invariant every at in 0..place {
      site.passes.row(open[at].0) is some(saved)
        and work_of(saved) == work_of(open[at].1)
        and promises.watcher(saved) == watchers[at]
    }

    status = next_status(pass.status, watchers[place])
    if status == pass.status { continue }
    moved_from = match (pass.status, status) {
      (:covered(last_id), :covered(_)) => some(before.name_of(last_id))
      else => none
    }

    last_stopped = match (pass.status, status) {
      (:covered(last_id), :must_stop) => some(end_of_cover(before, last_id, now))
      else => pass.last_stopped
    }

    site.passes.put(number, Pass { ..pass, status, moved_from, last_stopped })
  }

  // What's saved is the plan, and it's judged against the same line as before.
  prove crews(site) == watchers
  prove every at in 0..open.size { work_of(line(site)[at]) == work_of(line(old site)[at]) }
  prove every other: List<Text?> { is_safe(site, other) == is_safe(old site, other) }
}

spec fn is_same_request(before: Pass?, after: Pass?) -> Bool {
  match (before, after) {
    (some(was), some(now)) => was.holder_id == now.holder_id
      and was.tool_id == now.tool_id
      and was.area_id == now.area_id
      and was.requested == now.requested
      and was.switched_from == now.switched_from
    (none, none) => true
    else => false
  }
}

fn next_status(status: PassStatus, leader_id: Text?) -> PassStatus {
  // Nobody who may have a tool in their hands loses their cover without being told to stop.
  claim if result is :paused { status is :paused }

  if leader_id is some(id) { return :covered(id) }
  if status is :covered(_) { :must_stop } else { status }
}

// A shift may have run out while the server was off. Dating the stop from then keeps yesterday's
// passes out of today's line.
fn end_of_cover(before: State, leader_id: Str, now: Moment) -> Moment {
  shift = before.shifts.get(leader_id) else panic("a pass's leader is checked in")
  min(shift.ends(), now)
}

// Who should watch each open pass, in the order requested.
pub fn plan(site: State) -> List<Text?> {
  claim is_safe(site, result)
  claim is_fair(site, result)

  leader_ids = leaders_present(site)
  (leaders, passes) = (leaders_to_match(site, leader_ids), passes_to_match(site, leader_ids))
  numbered = matching.cover(leaders, passes)
  named = numbered.map(watcher => watcher.map(at => copy leader_ids[at]))

  proof safety_carries_over(site, leader_ids, leaders, passes, numbered, named)
  prove every place in 0..named.size {
    every other: List<Text?> {
      if is_safe(site, other) and promises.makes_room_for(other, named, place) {
        named[place] is not none
      }
    }
  } by {
    fairness_carries_over(site, leader_ids, leaders, passes, numbered, named, other, place)
  }

  named
}

fn leaders_present(site: State) -> List<Text> {
  claim are_distinct(result)
  claim every id: Text { result.has(id) == (site.shifts.row(id) is not none) }

  site.shifts.all().keys()
}

// Says what would become of any one pass that was requested now.
pub type Capacity {
  present: List<matching.Leader>,
  with_room: List<matching.Leader>,
  waiting: List<matching.Pass>,
}

pub fn capacity(site: State) -> Capacity {
  leader_ids = leaders_present(site)
  capacity_with(leaders_to_match(site, leader_ids), passes_to_match(site, leader_ids))
}

// `trial` is a copy of the site that has had a change, but not its reshuffle.
pub fn capacity_after_reshuffle(trial: State) -> Capacity {
  leader_ids = leaders_present(trial)
  present = leaders_to_match(trial, leader_ids)
  var passes = passes_to_match(trial, leader_ids)
  for place, leader in matching.cover(present, passes) { passes[place].leader = leader }

  capacity_with(present, passes)
}

fn capacity_with(present: List<matching.Leader>, passes: [matching.Pass]) -> Capacity {
  with_room = matching.leaders_with_room(present, passes)
  Capacity { present, with_room, waiting: passes.filter(pass => pass.leader is none) }
}

pub fn Capacity.waiting_for(self, work: Work) -> Int {
  @waiting.count(pass => pass.tool == work.tool_id and pass.area == work.area_id)
}

pub fn Capacity.has_leader_for(self, work: Work) -> Bool { has_watcher(@present, work) }
pub fn Capacity.has_room_for(self, work: Work) -> Bool { has_watcher(@with_room, work) }

fn has_watcher(leaders: [matching.Leader], work: Work) -> Bool {
  wanted = matching.Pass { tool: work.tool_id, area: work.area_id }
  leaders.any(leader => leader.may_watch(wanted))
}

fn leaders_to_match(site: State, leader_ids: [Text]) -> List<matching.Leader> {
  claim are_same_leaders(site, leader_ids, result)

  leader_ids.map(id => match (site.leaders.get(id), site.shifts.get(id)) {
    (some(leader), some(shift)) => matching.Leader {
      tools: leader.tool_ids,
      areas: site.areas_in_view(shift.area_id),
      limit: leader.limit,
    }
    else => panic("only a leader is checked in")
  })
}

fn passes_to_match(site: State, leader_ids: [Text]) -> List<matching.Pass> {
  claim are_same_passes(site, result)

  site.passes.all().values().map(pass => matching.Pass {
    tool: pass.tool_id,
    area: pass.area_id,
    leader: leader_ids.find_where(id => pass.is_watched_by(id)),
  })
}
