// Proves that the check finds a way to cover a pass just when there is one. Nothing here runs.
part of order_check

const longest_list = 1 << 48  // A plan that a proof builds has to fit in a List.

spec fn has_room(site: State, plan: [Text?], id: Text) -> Bool {
  site.leaders.row(id) is some(leader) and load(plan, id) < leader.limit
}

// ## If it finds a way, there's a plan that takes it

// `other` leaves the leader `id` with room. It covers the same passes before `place` and no others,
// and has moved only those whose leaders are available.
spec fn leaves_room(site: State, place: Int, available: [Text], id: Text, other: [Text?]) -> Bool {
  is_safe(site, other) and has_room(site, other, id) and every at in 0..other.size {
    if at < place and crews(site)[at] is some(watcher) {
      other[at] is some(next) and (next == watcher or available.has(watcher))
    } else {
      other[at] is none
    }
  }
}

spec fn can_make_room(site: State, place: Int, available: [Text], id: Text) -> Bool {
  any other: List<Text?> { leaves_room(site, place, available, id, other) }
}

spec fn can_all_make_room(site: State, place: Int, available: [Text]) -> Bool {
  opaque
  every id in available { can_make_room(site, place, available, id) }
}

proof fn room_is_there(site: State, place: Int, available: [Text]) {
  require 0 <= place <= line(site).size <= longest_list
  require every id in available { has_room(site, crews(site)[..place], id) }
  claim if is_safe(site, crews(site)) { can_all_make_room(site, place, available) }

  if is_safe(site, crews(site)) {
    other = crews(site)[..place] + crews(site)[place..].map(id => nobody(id))
    prove every id: Text {
      load(other, id) == load(crews(site)[..place], id) <= load(crews(site), id)
    }

    prove is_safe(site, other)
    prove every id in available { leaves_room(site, place, available, id, other) }
  }
}

spec fn nobody(_: Text?) -> Text? { none }

proof fn handover_makes_room(
  site: State,
  place: Int,
  available: [Text],
  taker: Text,
  at: Int,
  giver: Text,
) {
  require 0 <= at < place <= line(site).size and crews(site)[at] == some(giver)
  require available.has(taker) and not available.has(giver)
  require may_watch(site, taker, work_of(line(site)[at]))
  claim if can_all_make_room(site, place, available) {
    can_all_make_room(site, place, available + [giver])
  }

  prove every other: List<Text?> {
    if leaves_room(site, place, available, taker, other) {
      can_make_room(site, place, available + [giver], giver)
    }
  } by {
    prove every id: Text {
      load(other.with_item_at(at, some(taker)), id)
        == load(other, id) + Int(id == taker) - Int(id == giver)
    }

    // Moving the one pass turns a plan with room for the taker into one with room for the giver.
    prove leaves_room(site, place, available + [giver], giver, other.with_item_at(at, some(taker)))
  }
}

proof fn room_makes_it_unfair(site: State, place: Int, available: [Text], taker: Text) {
  require 0 <= place < line(site).size and crews(site)[place] is none
  require available.has(taker) and may_watch(site, taker, work_of(line(site)[place]))
  claim if can_all_make_room(site, place, available) { not is_fair(site, crews(site)) }

  prove every other: List<Text?> {
    if leaves_room(site, place, available, taker, other) { not is_fair(site, crews(site)) }
  } by {
    prove every id: Text {
      load(other.with_item_at(place, some(taker)), id) == load(other, id) + Int(id == taker)
    }

    // Giving the paused pass to the taker makes the plan that the saved crews should have been.
    prove makes_room_for(other.with_item_at(place, some(taker)), crews(site), place)
  }
}

// ## If it finds none, there's no such plan

// No safe plan covers a pass for this work at `place` or later without displacing an earlier one.
spec fn has_no_room(site: State, place: Int, work: Work) -> Bool {
  every later in 0..line(site).size {
    every other: List<Text?> {
      if later >= place and work_of(line(site)[later]) == work {
        not (is_safe(site, other) and makes_room_for(other, crews(site), later))
      }
    }
  }
}

spec fn are_others_full(site: State, place: Int, available: [Text]) -> Bool {
  0 <= place <= line(site).size and every id: Text {
    if has_room(site, crews(site)[..place], id) { available.has(id) }
  }
}

// Each covered pass before `place` that `taker` could watch is with an available leader.
spec fn relieves_only(site: State, place: Int, taker: Text, available: [Text]) -> Bool {
  place <= line(site).size and every at in 0..place {
    if crews(site)[at] is some(giver) and may_watch(site, taker, work_of(line(site)[at])) {
      available.has(giver)
    }
  }
}

spec fn joint_load(plan: [Text?], ids: [Text]) -> Int {
  plan.count(watcher => watcher is some(id) and ids.has(id))
}

proof fn joint_load_adds_up(plan: [Text?], ids: [Text]) {
  require ids.size > 0
  claim joint_load(plan, ids)
    == joint_load(plan, ids[1..]) + (if ids[1..].has(ids[0]) { 0 } else { load(plan, ids[0]) })

  if plan.size > 0 { joint_load_adds_up(plan[..plan.size - 1], ids) }
}

proof fn fuller_leaders_hold_more(plan: [Text?], other: [Text?], ids: [Text]) {
  require every id in ids { load(other, id) <= load(plan, id) }
  claim joint_load(other, ids) <= joint_load(plan, ids)

  if ids.size > 0 {
    fuller_leaders_hold_more(plan, other, ids[1..])
    joint_load_adds_up(plan, ids)
  }
}

proof fn same_passes_need_as_much(plan: [Text?], other: [Text?], ids: [Text], count: Int) {
  require 0 <= count <= min(plan.size, other.size)
  require every at in 0..count {
    if plan[at] is some(id) and ids.has(id) { other[at] is some(next) and ids.has(next) }
  }

  claim joint_load(plan[..count], ids) <= joint_load(other[..count], ids)

  if count > 0 { same_passes_need_as_much(plan, other, ids, count - 1) }
}

// The other leaders are full of earlier passes that no available leader could take. A plan that
// gave them a pass for this work too would put one of them over their limit.
proof fn others_leave_no_room(site: State, place: Int, work: Work, available: [Text]) {
  require are_others_full(site, place, available)
  require every id in available {
    not may_watch(site, id, work) and relieves_only(site, place, id, available)
  }

  claim has_no_room(site, place, work)

  full = site.leaders.contents().keys().filter(id => not available.has(id))
  prove every id: Text {
    full.has(id) == (site.leaders.row(id) is not none and not available.has(id))
  }

  prove every later in place..line(site).size {
    every other: List<Text?> {
      if work_of(line(site)[later]) == work and is_safe(site, other) {
        not makes_room_for(other, crews(site), later)
      }
    }
  } by {
    if makes_room_for(other, crews(site), later) {
      fuller_leaders_hold_more(crews(site)[..place], other, full)
      same_passes_need_as_much(crews(site), other, full, place)

      // The later pass is the one too many.
      prove other[later] is some(id) and full.has(id)
      prove joint_load(other[..place], full) < joint_load(other, full)
    }
  }
}
