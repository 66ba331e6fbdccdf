// Rules 1 to 3, 5, 16 and 17 of NOTES.md, said of the saved rows. Nothing here runs, and it calls
// nothing that does, so a slip in the code can't change what's promised.
//
// A plan has a leader's id for each place in the line, or none where that pass isn't covered.
import ./state { Pass, State, Work }

// The open passes, in the order requested.
pub spec fn line(site: State) -> [Pass] { site.passes.entries().map(entry => entry.1) }

pub spec fn watcher(pass: Pass) -> Text? {
  if pass.status is :covered(id) { some(id) } else { none }
}

// The plan that's saved, and so is on the board.
pub spec fn crews(site: State) -> [Text?] { line(site).map(pass => watcher(pass)) }

pub spec fn load(plan: [Text?], leader_id: Text) -> Int { plan.count(id => id == some(leader_id)) }

pub spec fn work_of(pass: Pass) -> Work { Work { tool_id: pass.tool_id, area_id: pass.area_id } }

// Only the pair's own row counts, so sight isn't passed along.
pub spec fn are_in_sight(site: State, one_id: Text, other_id: Text) -> Bool {
  key = if one_id < other_id { (one_id, other_id) } else { (other_id, one_id) }
  one_id == other_id or (site.sightlines.row(key) is some(sightline) and sightline.is_clear)
}

pub proof fn sight_goes_both_ways(site: State, one_id: Text, other_id: Text) {
  claim are_in_sight(site, one_id, other_id) == are_in_sight(site, other_id, one_id)
}

pub spec fn is_in_view(site: State, from_id: Text, area_id: Text) -> Bool {
  site.areas.get(area_id) is some(area)
    and not area.is_closed
    and are_in_sight(site, from_id, area_id)
}

pub spec fn may_watch(site: State, leader_id: Text, work: Work) -> Bool {
  site.shifts.row(leader_id) is some(shift)
    and site.leaders.row(leader_id) is some(leader)
    and leader.tool_ids.has(work.tool_id)
    and is_in_view(site, shift.area_id, work.area_id)
}

// Rule 1.
pub spec fn is_within_limits(site: State, plan: [Text?]) -> Bool {
  opaque
  every id: Text {
    if site.leaders.row(id) is some(leader) { load(plan, id) <= leader.limit }
  }
}

// Rule 2.
pub spec fn is_qualified(site: State, plan: [Text?]) -> Bool {
  opaque
  plan.size == line(site).size and every place in 0..plan.size {
    if plan[place] is some(id) { may_watch(site, id, work_of(line(site)[place])) }
  }
}

pub spec fn is_safe(site: State, plan: [Text?]) -> Bool {
  is_within_limits(site, plan) and is_qualified(site, plan)
}

// `other` covers the pass at `place` without displacing any earlier one that `plan` covers.
pub spec fn makes_room_for(other: [Text?], plan: [Text?], place: Int) -> Bool {
  0 <= place < plan.size == other.size and other[place] is not none and every earlier in 0..place {
    if plan[earlier] is not none { other[earlier] is not none }
  }
}

// Rule 3. A pass is only paused if no safe plan at all makes room for it.
pub spec fn is_fair(site: State, plan: [Text?]) -> Bool {
  opaque
  every place in 0..plan.size {
    every other: List<Text?> {
      if is_safe(site, other) and makes_room_for(other, plan, place) { plan[place] is not none }
    }
  }
}

// The harm that areas are there to prevent, said without `may_watch`.
pub proof fn nobody_works_unseen(site: State, place: Int, leader_id: Text) {
  require is_safe(site, crews(site)) and 0 <= place < line(site).size
  require line(site)[place].status == :covered(leader_id)
  claim site.areas.get(line(site)[place].area_id)?.is_closed == false
  claim site.shifts.row(leader_id) is some(shift)
    and (shift.area_id == line(site)[place].area_id
      or site.sightlines.row((shift.area_id, line(site)[place].area_id))?.is_clear == true
      or site.sightlines.row((line(site)[place].area_id, shift.area_id))?.is_clear == true)
}

// Rule 5, apart from the index that gives each person one pass.
pub spec fn are_leaders_hands_free(site: State) -> Bool {
  opaque
  every number: Int {
    if site.passes.row(number) is some(pass) { site.shifts.row(pass.holder_id) is none }
  }
}

pub spec fn are_references_sound(site: State) -> Bool {
  opaque
  (every number: Int {
    if site.passes.row(number) is some(pass) {
      site.names.row(pass.holder_id) is not none
        and site.tools.row(pass.tool_id) is not none
        and site.areas.has(pass.area_id)
    }
  })
    and (every id: Text {
      if site.shifts.row(id) is some(shift) {
        site.leaders.row(id) is not none and site.areas.has(shift.area_id)
      }
    })
    and (every id: Text {
      if site.leaders.row(id) is some(leader) {
        site.names.row(id) is not none
          and every tool_id in leader.tool_ids { site.tools.row(tool_id) is not none }
      }
    })
}

pub spec fn is_consistent(site: State) -> Bool {
  are_leaders_hands_free(site) and are_references_sound(site) and 1 <= site.areas.size <= 20
}

pub proof fn new_site_is_consistent() { claim is_consistent(State {}) }

// The revisions, the log and the daily tallies are written after the reshuffle.
pub proof fn bookkeeping_spoils_no_crew(site: State, finished: State) {
  require identical(finished, State {
    ..site,
    board_revision: finished.board_revision,
    own_revisions: finished.own_revisions,
    log: finished.log,
    log_bytes: finished.log_bytes,
    log_dropped_through: finished.log_dropped_through,
    tallies: finished.tallies,
  })

  require is_safe(site, crews(site)) and is_fair(site, crews(site))
  claim is_safe(finished, crews(finished)) and is_fair(finished, crews(finished))

  prove every other: List<Text?> { is_safe(finished, other) == is_safe(site, other) }
}
