// Decides which leader watches each pass. Leaders and passes are known here only by their places
// in two lists, and the passes are in the order requested.
//
// The passes are added one at a time. To make room for one, earlier passes may move along a chain
// of leaders, but none of them is ever dropped. Taking the chain that disturbs the fewest people
// each time gives the plan that disturbs the fewest overall, as in any minimum-cost matching.
part fairness

// `areas` are those whose passes they can cover from where they stand.
pub data Leader { tools: List<Text>, areas: List<Text>, limit: Size }

// `leader` is who has been watching the pass, if they're still checked in.
pub data Pass { tool: Text, area: Text, leader: Size? = none }

pub fn Leader.may_watch(self, pass: Pass) -> Bool {
  @tools.has(pass.tool) and @areas.has(pass.area)
}

// Returns each pass's leader, or none for one that has to be paused.
pub fn cover(leaders: [Leader], passes: [Pass]) -> List<Size?> {
  claim result.size == passes.size
  claim is_safe(leaders, passes, result)
  claim is_fair(leaders, passes, result)

  able = passes.map(pass => able_leaders(leaders, pass))
  var plan = List<Size?>()
  while plan.size < passes.size { add_next(leaders, passes, able, edit plan) }

  plan
}

// The search goes over each pass many times, and only a few leaders may watch any one.
fn able_leaders(leaders: [Leader], pass: Pass) -> List<Size> {
  claim are_all_able(leaders, pass, result)

  var found = List<Size>()
  for at, leader in leaders {
    if leader.may_watch(pass) { found.push(at) }
  }

  found
}

// Those who have room, or could make some by handing a pass to another of these. So one more pass
// would be covered just if one of them may watch it. The passes' leaders have to be those that
// `cover` gave.
pub fn leaders_with_room(leaders: [Leader], passes: [Pass]) -> List<Leader> {
  var found = List<Size>(), done = 0
  for at, leader in leaders {
    if passes.count(pass => pass.leader == some(at)) < leader.limit { found.push(at) }
  }

  while done < found.size {
    taker = leaders[found[done]]
    for pass in passes {
      if pass.leader is some(giver) and not found.has(giver) and taker.may_watch(pass) {
        found.push(giver)
      }
    }

    done += 1
  }

  found.map(at => copy leaders[at])
}

// Extends the plan by one pass, and covers that if any reshuffling can.
fn add_next(leaders: [Leader], passes: [Pass], able: [List<Size>], edit plan: List<Size?>) {
  proved require are_able_for_each(leaders, passes, able)
  proved require plan.size < passes.size
  proved require is_safe(leaders, passes, plan) and is_fair(leaders, passes, plan)
  claim plan.size == (old plan).size + 1
  claim is_safe(leaders, passes, plan)
  claim is_fair(leaders, passes, plan)

  plan.push(none)
  links = find_chains(leaders, passes, able, plan)
  if best_opening(leaders, plan, links) is some(opening) {
    return shift_along(leaders, passes, links, opening, edit plan)
  }

  prove every other: List<Size?> {
    not (is_safe(leaders, passes, other) and makes_room_for(other, plan, plan.size - 1))
  } by {
    full_leaders_leave_no_room(leaders, passes, plan, links, other)
  }
}

// The last link of a chain that ends at some leader. `pass` would join that leader, and `moves` is
// how many more people the whole chain takes from the leaders that they had.
data Link { pass: Size, moves: Int }

// Finds the cheapest chain from the plan's newest pass to each leader, by Bellman and Ford's
// method.
fn find_chains(
  leaders: [Leader],
  passes: [Pass],
  able: [List<Size>],
  plan: [Size?],
) -> List<Link?> {
  proved require are_able_for_each(leaders, passes, able)
  proved require 0 < plan.size <= passes.size and plan[plan.size - 1] is none
  claim are_sound(leaders, passes, plan, result)
  claim every pass in 0..plan.size {
    if is_movable(plan, result, pass) { reach_all_for(leaders, result, passes[pass]) }
  }

  var links: List<Link?> = List.filled(leaders.size, none)
  loop {
    var has_improved = false
    for pass in reverse 0..plan.size {
      if extend_chains(leaders, passes, plan, pass, able[pass], edit links) { has_improved = true }
    }

    if not has_improved { return links }
  }
}

// Tries sending one pass to each able leader, and says whether that gave a new or cheaper chain.
fn extend_chains(
  leaders: [Leader],
  passes: [Pass],
  plan: [Size?],
  pass: Size,
  able: [Size],
  edit links: List<Link?>,
) -> Bool {
  proved require pass < plan.size and plan[plan.size - 1] is none
  proved require are_sound(leaders, passes, plan, links)
    and are_all_able(leaders, passes[pass], able)
  claim are_sound(leaders, passes, plan, links)
  claim result or identical(links, old links)
  claim if is_movable(plan, old links, pass) { reach_all_for(leaders, links, passes[pass]) }

  var moves_so_far = 0
  if plan[pass] is some(current) {
    // A pass only leaves its leader to make room for another.
    link = links[current] else return false
    moves_so_far = link.moves - moves_to(passes[pass], current)
  } else if pass != plan.size - 1 {
    return false  // This pass has had its turn, and stays paused.
  }

  var has_improved = false
  for at in able {
    moves = moves_so_far + moves_to(passes[pass], at)
    if links[at] is some(known) and known.moves <= moves { continue }
    links[at] = Link { pass, moves }
    has_improved = true
  }

  has_improved
}

// This is 1 if being with `leader` takes someone away from the leader that they had.
fn moves_to(pass: Pass, leader: Size) -> Int {
  if pass.leader is some(previous) and previous != leader { 1 } else { 0 }
}

// Picks a leader who has room and whom a chain reaches. If several disturb as few people, it's the
// one with the most room, which spreads the work.
fn best_opening(leaders: [Leader], plan: [Size?], links: [Link?]) -> Size? {
  proved require links.size == leaders.size
  claim if result is some(at) {
    is_reached(links, result) and load(plan, at) < leaders[at].limit
  }

  claim if result is none {
    every at in 0..leaders.size {
      if links[at] is not none { load(plan, at) >= leaders[at].limit }
    }
  }

  var best: Size? = none, best_rank = (0, 0)
  for at, leader in leaders {
    link = links[at] else continue
    room = leader.limit - plan.count(watcher => watcher == some(at))
    rank = (link.moves, -room)
    if room > 0 and (best is none or rank < best_rank) { (best, best_rank) = (some(at), rank) }
  }

  best
}

// Works back along a chain from its end. Each pass takes the opening and leaves one behind, until
// the new pass has a leader.
fn shift_along(
  leaders: [Leader],
  passes: [Pass],
  links: [Link?],
  end: Size,
  edit plan: List<Size?>,
) {
  proved require is_safe(leaders, passes, plan) and are_sound(leaders, passes, plan, links)
  proved require end < leaders.size and load(plan, end) < leaders[end].limit
  claim is_safe(leaders, passes, plan) and plan.size == (old plan).size
  claim plan.last() is some(some(_))
  claim every pass in 0..plan.size - 1 { (plan[pass] is none) == ((old plan)[pass] is none) }

  var opening = end
  loop {
    invariant is_safe(leaders, passes, plan) and plan.size == (old plan).size
    invariant opening < leaders.size and load(plan, opening) < leaders[opening].limit
    invariant every pass in 0..plan.size { (plan[pass] is none) == ((old plan)[pass] is none) }

    link = links[opening] else panic("a chain leads back to the new pass")
    vacated = replace(edit plan[link.pass], some(opening))
    opening = vacated else return
  }
}
