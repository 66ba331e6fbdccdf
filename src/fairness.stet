// Says what makes a plan safe and fair, and proves why a pass that no chain reaches can't be
// covered in any other way. Nothing here runs.
part of matching

// ## What `cover` promises

pub spec fn load(plan: [Size?], leader: Int) -> Int {
  plan.count(watcher => watcher is some(at) and at == leader)
}

// Each covered pass has a leader who may watch it, and no leader is over their limit.
pub spec fn is_safe(leaders: [Leader], passes: [Pass], plan: [Size?]) -> Bool {
  plan.size <= passes.size
    and (every pass in 0..plan.size {
      if plan[pass] is some(at) { at < leaders.size and leaders[at].may_watch(passes[pass]) }
    })
    and (every at in 0..leaders.size { load(plan, at) <= leaders[at].limit })
}

// `other` covers `pass` without displacing any earlier one that `plan` covers.
pub spec fn makes_room_for(other: [Size?], plan: [Size?], pass: Int) -> Bool {
  0 <= pass < min(plan.size, other.size) and other[pass] is not none and every earlier in 0..pass {
    if plan[earlier] is not none { other[earlier] is not none }
  }
}

// A pass is only paused if no safe plan at all makes room for it.
pub spec fn is_fair(leaders: [Leader], passes: [Pass], plan: [Size?]) -> Bool {
  every pass in 0..plan.size {
    every other: List<Size?> {
      if is_safe(leaders, passes, other) and makes_room_for(other, plan, pass) {
        plan[pass] is not none
      }
    }
  }
}

// ## Chains

// `able` has just the leaders who may watch the pass.
spec fn are_all_able(leaders: [Leader], pass: Pass, able: [Size]) -> Bool {
  (every at in able { at < leaders.size and leaders[at].may_watch(pass) })
    and every at in 0..leaders.size {
      if leaders[at].may_watch(pass) { able.has(at) }
    }
}

spec fn are_able_for_each(leaders: [Leader], passes: [Pass], able: [List<Size>]) -> Bool {
  able.size == passes.size
    and every pass in 0..passes.size { are_all_able(leaders, passes[pass], able[pass]) }
}

spec fn is_reached(links: [Link?], watcher: Size?) -> Bool {
  watcher is some(at) and at < links.size and links[at] is not none
}

// The pass is the newest, or else a chain reaches its leader.
spec fn is_movable(plan: [Size?], links: [Link?], pass: Int) -> Bool {
  0 <= pass < plan.size and (pass == plan.size - 1 or is_reached(links, plan[pass]))
}

// Each link sends a movable pass to a leader who may watch it.
spec fn are_sound(leaders: [Leader], passes: [Pass], plan: [Size?], links: [Link?]) -> Bool {
  links.size == leaders.size and plan.size <= passes.size and every at in 0..links.size {
    if links[at] is some(link) {
      is_movable(plan, links, link.pass) and leaders[at].may_watch(passes[link.pass])
    }
  }
}

// Chains reach every leader who may watch the pass.
spec fn reach_all_for(leaders: [Leader], links: [Link?], pass: Pass) -> Bool {
  links.size == leaders.size and every at in 0..leaders.size {
    if leaders[at].may_watch(pass) { links[at] is not none }
  }
}

// ## The counting argument, which is the easy half of Hall's marriage theorem

// How many passes are with those of the first `end` leaders that a chain reaches.
spec fn reached_load(plan: [Size?], links: [Link?], end: Int) -> Int {
  plan.count(watcher => is_reached(links, watcher) and watcher is some(at) and at < end)
}

proof fn reached_load_adds_up(plan: [Size?], links: [Link?], at: Int) {
  require 0 <= at < links.size
  claim reached_load(plan, links, at + 1)
    == reached_load(plan, links, at) + (if links[at] is none { 0 } else { load(plan, at) })

  if plan.size > 0 { reached_load_adds_up(plan[..plan.size - 1], links, at) }
}

proof fn fuller_leaders_hold_more(plan: [Size?], other: [Size?], links: [Link?], end: Int) {
  require 0 <= end <= links.size
  require every at in 0..links.size {
    if links[at] is not none { load(other, at) <= load(plan, at) }
  }

  claim reached_load(other, links, end) <= reached_load(plan, links, end)

  if end > 0 {
    fuller_leaders_hold_more(plan, other, links, end - 1)
    reached_load_adds_up(plan, links, end - 1)
  }
}

proof fn same_passes_need_as_much(plan: [Size?], other: [Size?], links: [Link?], count: Int) {
  require 0 <= count <= min(plan.size, other.size)
  require every pass in 0..count {
    if is_reached(links, plan[pass]) { is_reached(links, other[pass]) }
  }

  claim reached_load(plan[..count], links, links.size)
    <= reached_load(other[..count], links, links.size)

  if count > 0 { same_passes_need_as_much(plan, other, links, count - 1) }
}

// The leaders whom chains reach are all full, and their passes and the newest can go to nobody
// else. So a plan that covered all of those would give these leaders one more than they can take.
proof fn full_leaders_leave_no_room(
  leaders: [Leader],
  passes: [Pass],
  plan: [Size?],
  links: [Link?],
  other: [Size?],
) {
  require 0 < plan.size <= passes.size
    and plan[plan.size - 1] is none
    and links.size == leaders.size
  require every pass in 0..plan.size {
    if is_movable(plan, links, pass) { reach_all_for(leaders, links, passes[pass]) }
  }

  require every at in 0..leaders.size {
    if links[at] is not none { load(plan, at) >= leaders[at].limit }
  }

  claim not (is_safe(leaders, passes, other) and makes_room_for(other, plan, plan.size - 1))

  newest = plan.size - 1
  if is_safe(leaders, passes, other) and makes_room_for(other, plan, newest) {
    fuller_leaders_hold_more(plan, other, links, links.size)
    same_passes_need_as_much(plan, other, links, newest)

    // The newest pass is the one too many.
    prove reached_load(other[..newest], links, links.size) < reached_load(other, links, links.size)
  }
}
