// Sorts each change by what it does to the site, for the daily limit and the memory reserve.
import server/store
import ./state { State }

pub type ChangeKind =
  | leader_move
  | winding_down  // It ends or stops some work, or confirms that a tool is down.
  | other_logged  // Such as a request, a switch, a check-in or a new name.
  | unlogged      // Such as dismissing an alarm, or a call that changes nothing.

// The first that fits wins. A move may stop people, as a check-out does, but it can be made again
// and again, so it mustn't pass as winding down. And winding down is logged too, but mustn't be
// limited.
pub fn of(before: State, after: State) -> ChangeKind {
  if moves_a_leader(before, after) { return :leader_move }
  if winds_work_down(before, after) { return :winding_down }
  if after.log.size() > before.log.size() { :other_logged } else { :unlogged }
}

fn moves_a_leader(before: State, after: State) -> Bool {
  any_change(before.shifts, after.shifts, (was, now) => (was, now) is (some(_), some(_)))
}

fn winds_work_down(before: State, after: State) -> Bool {
  // A switch ends a pass too, but it's new work.
  if after.last_pass_number > before.last_pass_number { return false }
  closes_an_area(before, after) or ends_a_shift(before, after) or idles_a_pass(before, after)
}

fn closes_an_area(before: State, after: State) -> Bool {
  after.areas.any((id, area) => area.close_count > (before.areas.get(id)?.close_count else 0))
}

fn ends_a_shift(before: State, after: State) -> Bool {
  any_change(before.shifts, after.shifts, (_, now) => now is none)
}

// Whether a pass has been ended, stopped, or confirmed as down.
fn idles_a_pass(before: State, after: State) -> Bool {
  any_change(before.passes, after.passes, (was, now) => {
    was is not none and now?.status is none | some(:must_stop | :paused)
  })
}

// A row is none before it's added, and after it's removed.
fn any_change<K: store.SavedKey, V: Copy + Owned + Equal, By: store.Indexes<K, V>>(
  before: store.Table<K, V, store.InMemory, By>,
  after: store.Table<K, V, store.InMemory, By>,
  is_wanted: fn(V?, V?) -> Bool,
) -> Bool {
  not after.all_changes(before, (_, was, now) => not is_wanted(was, now))
}
