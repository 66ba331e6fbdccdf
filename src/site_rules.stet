// What has to be true of the saved rows. enforcement.stet refuses any change that would leave one
// of these false.
import server/saved_state { Checks }
import ./promises { crews }
import ./state { State }

pub fn are_within_limits(site: State) -> Bool {
  claim result == promises.is_within_limits(site, crews(site))

  passes = site.passes.all().values()
  site.leaders.all()
    .to_map()
    .all((id, leader) => passes.count(pass => pass.is_watched_by(id)) <= leader.limit)
}

pub fn are_watchers_qualified(site: State) -> Bool {
  claim result == promises.is_qualified(site, crews(site))

  site.passes.all().values().all(pass => {
    :covered(id) = pass.status else return true
    site.shifts.get(id) is some(shift)
      and site.leaders.get(id) is some(leader)
      and leader.tool_ids.has(pass.tool_id)
      and site.is_in_view(shift.area_id, pass.area_id)
  })
}

pub fn guard_consistency(site: State, edit checks: Checks) {
  // So whatever rows a start finds, it only accepts consistent ones.
  claim if checks.have_passed() { promises.is_consistent(site) }

  checks.guard_rule("a leader who is checked in holds no pass", are_leaders_hands_free(site))
  checks.guard_rule("whatever a row refers to exists", are_references_sound(site))
  checks.guard_rule("a site has from 1 to 20 areas", 1 <= site.areas.size <= state.most_areas)
}

fn are_leaders_hands_free(site: State) -> Bool {
  claim result == promises.are_leaders_hands_free(site)

  site.passes.all().values().all(pass => not site.shifts.has(pass.holder_id))
}

fn are_references_sound(site: State) -> Bool {
  claim result == promises.are_references_sound(site)

  site.passes.all()
      .values()
      .all(
        pass => site.names.has(pass.holder_id)
          and site.tools.has(pass.tool_id)
          and site.areas.has(pass.area_id)
      )
    and site.shifts.all().keys().all(id => site.leaders.has(id))
    and site.shifts.all().values().all(shift => site.areas.has(shift.area_id))
    and site.leaders.all().keys().all(id => site.names.has(id))
    and site.leaders.all().values().all(leader => leader.tool_ids.all(id => site.tools.has(id)))
}
