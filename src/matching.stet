// Decides which leader watches each pass. Leaders and passes are known here only by their places
// in two lists, and the passes are in the order requested.
//
// The passes are added one at a time. To make room for one, earlier passes may move along a chain
// of leaders, but none of them is ever dropped. Taking the chain that disturbs the fewest people
// each time gives the plan that disturbs the fewest overall, as in any minimum-cost matching.

pub data Leader { tools: List<Text>, limit: Size }

// `leader` is who has been watching the pass, if they're still checked in.
pub data Pass { tool: Text, leader: Size? = none }

// Returns each pass's leader, or none for one that has to be paused.
pub fn cover(leaders: [Leader], passes: [Pass]) -> List<Size?> {
  var plan = List<Size?>()
  for _ in passes { add_next(leaders, passes, edit plan) }

  plan
}

// Extends the plan by one pass, and covers that if any reshuffling can.
fn add_next(leaders: [Leader], passes: [Pass], edit plan: List<Size?>) {
  plan.push(none)
  links = find_chains(leaders, passes, plan)
  if best_opening(leaders, plan, links) is some(opening) { shift_along(links, opening, edit plan) }
}

// The last link of a chain that ends at some leader. `pass` would join that leader, and `moves` is
// how many more people the whole chain takes from the leaders that they had.
data Link { pass: Size, moves: Int }

// Finds the cheapest chain from the plan's newest pass to each leader, by Bellman and Ford's
// method.
fn find_chains(leaders: [Leader], passes: [Pass], plan: [Size?]) -> List<Link?> {
  var links: List<Link?> = List.filled(leaders.size, none)
  loop {
    var has_improved = false
    for pass in reverse 0..plan.size {
      if extend_chains(leaders, passes, plan, pass, edit links) { has_improved = true }
    }

    if not has_improved { return links }
  }
}

// Tries sending one pass to each leader, and returns whether that gave a new or cheaper chain.
fn extend_chains(
  leaders: [Leader],
  passes: [Pass],
  plan: [Size?],
  pass: Size,
  edit links: List<Link?>,
) -> Bool {
  var moves_so_far = 0
  if plan[pass] is some(current) {
    // A pass only leaves its leader to make room for another.
    link = links[current] else return false
    moves_so_far = link.moves - moves_to(passes[pass], current)
  }

  var has_improved = false
  for at, leader in leaders {
    moves = moves_so_far + moves_to(passes[pass], at)
    if links[at] is some(known) and known.moves <= moves { continue }
    if not leader.tools.has(passes[pass].tool) { continue }
    links[at] = Link { pass, moves }
    has_improved = true
  }

  has_improved
}

// This is 1 if being with `leader` takes someone away from the leader that they had.
fn moves_to(pass: Pass, leader: Size) -> Int {
  if pass.leader is some(previous) and previous != leader { 1 } else { 0 }
}

// Picks a leader who has room and whom a chain reaches. If several disturb as few people, it's the
// one with the most room, which spreads the work.
fn best_opening(leaders: [Leader], plan: [Size?], links: [Link?]) -> Size? {
  var best: Size? = none, best_rank = (0, 0)
  for at, leader in leaders {
    link = links[at] else continue
    room = leader.limit - plan.count(watcher => watcher == some(at))
    rank = (link.moves, -room)
    if room > 0 and (best is none or rank < best_rank) { (best, best_rank) = (some(at), rank) }
  }

  best
}

// Works back along a chain from its end. Each pass takes the opening and leaves one behind, until
// the new pass has a leader.
fn shift_along(links: [Link?], end: Size, edit plan: List<Size?>) {
  var opening = end
  loop {
    link = links[opening] else panic("a chain leads back to the new pass")
    vacated = replace(edit plan[link.pass], some(opening))
    opening = vacated else return
  }
}
