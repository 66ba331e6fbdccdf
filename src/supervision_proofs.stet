// Carries what's proved of the matching, which numbers the leaders, over to the saved rows, which
// name them by id. Nothing here runs.
part of supervision

// The matching's leaders are the ones that `ids` names, who are all checked in.
spec fn are_same_leaders(site: State, ids: [Text], leaders: [matching.Leader]) -> Bool {
  leaders.size == ids.size and every at in 0..ids.size {
    site.leaders.row(ids[at]) is some(saved)
      and site.shifts.row(ids[at]) is some(shift)
      and leaders[at].tools == saved.tool_ids
      and leaders[at].limit == saved.limit
      and every id: Text {
        leaders[at].areas.has(id) == promises.is_in_view(site, shift.area_id, id)
      }
  }
}

spec fn are_same_passes(site: State, passes: [matching.Pass]) -> Bool {
  passes.size == line(site).size and every place in 0..passes.size {
    passes[place].tool == line(site)[place].tool_id
      and passes[place].area == line(site)[place].area_id
  }
}

spec fn are_distinct(ids: [Text]) -> Bool {
  every at in 0..ids.size {
    every earlier in 0..at { ids[earlier] != ids[at] }
  }
}

spec fn is_same_plan(ids: [Text], numbered: [Size?], named: [Text?]) -> Bool {
  numbered.size == named.size and every place in 0..named.size {
    match numbered[place] {
      some(at) => at < ids.size and named[place] == some(ids[at])
      none => named[place] is none
    }
  }
}

proof fn safety_carries_over(
  site: State,
  ids: [Text],
  leaders: [matching.Leader],
  passes: [matching.Pass],
  numbered: [Size?],
  named: [Text?],
) {
  require are_distinct(ids) and every id in ids { site.shifts.row(id) is not none }
  require are_same_leaders(site, ids, leaders) and are_same_passes(site, passes)
  require is_same_plan(ids, numbered, named) and numbered.size == passes.size
  require matching.is_safe(leaders, passes, numbered)
  claim is_safe(site, named)

  prove every id: Text {
    if site.leaders.row(id) is some(leader) { promises.load(named, id) <= leader.limit }
  }
}

proof fn fairness_carries_over(
  site: State,
  ids: [Text],
  leaders: [matching.Leader],
  passes: [matching.Pass],
  numbered: [Size?],
  named: [Text?],
  other: List<Text?>,
  place: Int,
) {
  require are_distinct(ids) and ids.size <= 1 << 56 and other.size <= 1 << 48
  require every id: Text {
    if site.shifts.row(id) is not none { ids.has(id) }
  }

  require are_same_leaders(site, ids, leaders) and are_same_passes(site, passes)
  require is_same_plan(ids, numbered, named) and matching.is_fair(leaders, passes, numbered)
  require is_safe(site, other) and promises.makes_room_for(other, named, place)
  claim named[place] is not none

  // The matching would have known of this plan too, by its leaders' numbers.
  other_numbered = other.map(id => number_of(ids, id))
  prove is_same_plan(ids, other_numbered, other)
  prove every at in 0..ids.size { matching.load(other_numbered, at) <= leaders[at].limit }
}

spec fn number_of(ids: [Text], id: Text?) -> Size? { ids.find(try id) }
