// Checks that the saved crews cover the passes in the order requested. It doesn't use the matching,
// and searches the other way: back from the leaders who have room, to a paused pass.
part order_check_proofs

import ./promises { crews, is_fair, is_safe, line, load, makes_room_for, may_watch, work_of }
import ./state { Pass, State, Work }

pub fn are_covered_in_order(site: State) -> Bool {
  claim if is_safe(site, crews(site)) { result == is_fair(site, crews(site)) }

  passes = site.passes.all().values()
  var full = List<Work>()  // If there's no room for one pass, there's none for a later one.
  for place, pass in passes {
    invariant every at in 0..place {
      if crews(site)[at] is none { has_no_room(site, at, work_of(passes[at])) }
    }

    invariant every work in full { has_no_room(site, place, work) }

    if pass.status is :covered(_) or full.has(pass.work()) { continue }
    if could_cover(site, passes, place) { return false }
    full.push(pass.work())
  }

  true
}

// Whether some reshuffling would cover the paused pass at `place`, and displace no earlier one.
fn could_cover(site: State, passes: [Pass], place: Size) -> Bool {
  proved require identical(passes, line(site)) and passes.size <= longest_list
  proved require place < passes.size and crews(site)[place] is none
  claim if result and is_safe(site, crews(site)) { not is_fair(site, crews(site)) }
  claim if not result { has_no_room(site, place, work_of(passes[place])) }

  // The leaders who have room, or could make some by handing a pass to another of these.
  var available = leaders_with_room(site, passes, place), done: Size = 0
  proof room_is_there(site, place, available)
  while done < available.size {
    invariant if is_safe(site, crews(site)) { can_all_make_room(site, place, available) }
    invariant every at in 0..done {
      not may_watch(site, available[at], work_of(passes[place]))
        and relieves_only(site, place, available[at], available)
    }

    id = copy available[done]
    offer = on_offer(site, id)
    if offer.has(passes[place].work()) {
      proof room_makes_it_unfair(site, place, available, id)
      return true
    }

    add_relieved(site, passes, place, id, edit available)
    done += 1
  }

  proof others_leave_no_room(site, place, work_of(passes[place]), available)
  false
}

// Those who would have room, if only the passes before `place` counted.
fn leaders_with_room(site: State, passes: [Pass], place: Size) -> List<Text> {
  proved require identical(passes, line(site)) and place <= passes.size
  claim every id: Text { result.has(id) == has_room(site, crews(site)[..place], id) }

  prove every id: Text {
    passes[..place].count(pass => pass.status == :covered(id)) == load(crews(site)[..place], id)
  }

  site.leaders.all().keys().filter(id => {
    site.leaders.get(id) is some(leader)
      and passes[..place].count(pass => pass.status is :covered(watcher) and watcher == id)
        < leader.limit
  })
}

// Adds each leader who could hand one of the passes before `place` to the leader `id`.
fn add_relieved(site: State, passes: [Pass], place: Size, id: Text, edit available: List<Text>) {
  proved require identical(passes, line(site)) and place < passes.size and available.has(id)
  claim available.size >= (old available).size
    and every at, kept in old available { available[at] == kept }
  claim relieves_only(site, place, id, available)
  claim if can_all_make_room(site, place, old available) {
    can_all_make_room(site, place, available)
  }

  offer = on_offer(site, id)
  for at in 0..place {
    :covered(watcher) = passes[at].status else continue
    if offer.has(passes[at].work()) and not available.has(watcher) {
      proof handover_makes_room(site, place, available, id, at, watcher)
      available.push(watcher)
    }
  }
}

// What one leader may watch, from where they stand.
data Offer { tool_ids: List<Text> = [], area_ids: List<Text> = [] }

fn Offer.has(self, work: Work) -> Bool {
  @tool_ids.has(work.tool_id) and @area_ids.has(work.area_id)
}

fn on_offer(site: State, id: Text) -> Offer {
  claim every work: Work { result.has(work) == may_watch(site, id, work) }

  shift = site.shifts.get(id) else return Offer {}
  leader = site.leaders.get(id) else return Offer {}
  Offer { tool_ids: leader.tool_ids, area_ids: site.areas_in_view(shift.area_id) }
}
