// Who may change which rows, and how. enforcement.stet refuses any change that breaks one of these,
// and says which of them a coordinator is let off.
import server/saved_state { Tx }
import ./log_limit
import ./names
import ./state { State }

pub fn gives_only_free_names(before: State, after: State) -> Bool {
  after.names.all_changes(before.names, (_, _, now) => {
    name = now else return true
    names.count_called(after, name) <= 1
  })
}

pub fn has_same_setup(before: State, after: State) -> Bool {
  after.tools.all_changes(before.tools, (_, _, _) => false)
    and after.leaders.all_changes(before.leaders, (_, _, _) => false)
}

pub fn at_most_closes_areas(before: State, after: State, tx: Tx) -> Bool {
  may_close = before.shifts.has(tx.user_id)
  after.sightlines.all_changes(before.sightlines, (_, _, _) => false)
    and after.areas.size == before.areas.size
    and before.areas.all((id, was) => {
      now = after.areas.get(id) else return false
      now == was
        or (may_close
          and now.name == was.name
          and now.is_closed
          and now.close_count > was.close_count)
    })
}

pub fn touches_only_own_shift(before: State, after: State, tx: Tx) -> Bool {
  after.shifts.all_changes(before.shifts, (id, was, now) => {
    id == tx.user_id or (now is none and was is some(shift) and shift.ends() <= tx.now)
  })
}

pub fn keeps_shift_starts(before: State, after: State) -> Bool {
  after.shifts.all_changes(before.shifts, (_, was, now) => {
    was is none or now is none or was?.started == now?.started
  })
}

pub fn touches_only_own_pass(before: State, after: State, tx: Tx) -> Bool {
  after.passes.all_changes(before.passes, (_, was, now) => match (was, now) {
    (none, some(pass)) => pass.holder_id == tx.user_id
    (some(pass), none) =>
      pass.holder_id == tx.user_id or pass.is_watched_by(tx.user_id) or pass.is_overdue(tx.now)
    else => true  // Anyone's change may reshuffle it.
  })
}

pub fn tells_whoever_loses_cover(before: State, after: State) -> Bool {
  after.passes.all_changes(before.passes, (_, was, now) => match (was?.status, now?.status) {
    (some(:covered(_)), some(status)) => status is :covered(_) | :must_stop
    else => true
  })
}

// Whoever ends a pass sees to it that the tool is down, which a clock can't do.
pub fn has_witness_for_ended_work(before: State, after: State, tx: Tx) -> Bool {
  after.passes.all_changes(before.passes, (_, was, now) => match (was, now) {
    (some(pass), none) if pass.status is :covered(leader_id) =>
      tx.user_id == pass.holder_id or tx.user_id == leader_id
    else => true
  })
}

// A job's `user_id` is "".
pub fn alerts_whoever_loses_pass(before: State, after: State, tx: Tx) -> Bool {
  tx.user_id == "" or after.passes.all_changes(before.passes, (_, was, now) => match (was, now) {
    (some(pass), none) if pass.status is :covered(_) | :must_stop =>
      tx.user_id == pass.holder_id or after.alarms.get(pass.holder_id)?.raised == tx.now
    else => true
  })
}

// An alarm lasts until its holder dismisses it, an hour goes by, or they get a new pass.
pub fn keeps_alarms(before: State, after: State, tx: Tx) -> Bool {
  after.alarms.all_changes(before.alarms, (id, was, now) => match (was, now) {
    (some(alarm), none) => id == tx.user_id
      or alarm.raised + 1h <= tx.now
      or after.passes.get(before.last_pass_number + 1)?.holder_id == id
    (_, some(alarm)) => alarm.raised == tx.now
    else => true
  })
}

// A pass that's merely paused isn't listed under "Tools down", so it takes a witness to get there.
pub fn has_witness_for_tools_down(before: State, after: State, tx: Tx) -> Bool {
  before.leaders.has(tx.user_id) or after.passes.all_changes(before.passes, (_, was, now) => {
    pass = was else return true
    pass.status is :paused or now?.status != :paused or pass.holder_id == tx.user_id
  })
}

// A new pass would take its holder off "Tools down" with the tool still in their hands.
pub fn switches_nobody_who_must_stop(before: State, after: State) -> Bool {
  not gives_a_pass(before, after) or after.passes.all_changes(before.passes, (_, was, now) => {
    was?.status != :must_stop or now is not none
  })
}

fn gives_a_pass(before: State, after: State) -> Bool {
  after.last_pass_number > before.last_pass_number
}

pub fn keeps_line_in_order(before: State, after: State) -> Bool {
  after.last_pass_number >= before.last_pass_number
    and after.passes.all_changes(
      before.passes,
      (number, old_pass, new_pass) => match (old_pass, new_pass) {
        (none, some(_)) => before.last_pass_number < number <= after.last_pass_number
        (some(was), some(now)) => was.holder_id == now.holder_id
          and was.tool_id == now.tool_id
          and was.area_id == now.area_id
          and was.requested == now.requested
          and was.switched_from == now.switched_from
        else => true
      },
    )
}

// No entry is changed. One can only go if it's older than all the rest, and the log is still full.
pub fn only_makes_room_in_log(before: State, after: State) -> Bool {
  oldest = after.log.all().limit(1).keys()
  after.log.all_changes(before.log, (key, was, now) => {
    was is none
      or (now is none
        and oldest.all(kept => key < kept)
        and after.log_bytes >= log_limit.full_bytes)
  })
}
