// Leaders checking in and out, and moving between areas.
import calls
import server/backend { Tx, User }
import ./access
import ./areas
import ./forecast
import ./forecast { Forecast, Handover }
import ./state { Shift, State }

// `last_check_out` is what the board showed. If this call was held up, the leader may have come and
// gone again.
export mutation check_in(
  user: User,
  edit db: State,
  edit tx: Tx,
  id: Text,
  last_check_out: Moment?,
  area_id: Text? = none,
) {
  access.check_shift(user, id)
  check_is_leader(db, id)
  if db.pass_held_by(id) is not none {
    fail calls.invalid("{db.name_of(id)}'s own pass has to be returned first.")
  }

  chosen_id = areas.chosen_id(db, area_id)
  if db.shifts.get(id) is some(shift) {
    if shift.area_id == chosen_id { return }
    fail calls.invalid("{db.name_of(id)} is already checked in at {db.area_name(shift.area_id)}.")
  }

  if db.last_check_outs.get(id) != last_check_out {
    fail calls.invalid("{db.name_of(id)} has checked out since. Try again if they're back.")
  }

  db.shifts.insert(id, Shift { started: tx.now, area_id: chosen_id })
}

fn check_is_leader(db: State, id: Str) {
  if not db.leaders.has(id) {
    fail calls.forbidden("Only someone whom a coordinator has recorded as a leader can check in.")
  }
}

// Where a leader stands. It differs after any move or check-out, even if they've come back.
pub data Post { area_id: Text, started: Moment, move_count: Int }

pub fn post_of(shift: Shift) -> Post {
  Post { area_id: shift.area_id, started: shift.started, move_count: shift.move_count }
}

// `from` is what the board showed. If this call was held up, the leader may be somewhere else by
// now. Like a check-out, it's never refused for the sake of those being watched.
export mutation move(user: User, edit db: State, id: Text, from: Post, area_id: Text) {
  claim if succeeds {
    (old db).shifts.row(id) is some(was)
      and (was.started, was.move_count) == (from.started, from.move_count)
      and db.shifts.row(id) is some(now)
      and now.area_id == area_id
      and (was.area_id == area_id or now.move_count > was.move_count)
  }

  access.check_shift(user, id)
  _ = areas.find(db, area_id)
  shift = db.shifts.get(id) else fail calls.invalid("{db.name_of(id)} has checked out since.")
  if post_of(shift) != from {
    fail calls.invalid("{db.name_of(id)} has moved or checked out since. Check the board.")
  }

  if shift.area_id == area_id { return }
  db.shifts.put(id, Shift { ..shift, area_id, move_count: shift.move_count + 1 })
}

// This is never refused for the sake of those being watched. The leader is walking away whatever
// the answer is, and the board has to know.
export mutation check_out(user: User, edit db: State, edit tx: Tx, id: Text) {
  access.check_shift(user, id)
  if not db.shifts.has(id) { return }
  db.shifts.remove(id)
  db.last_check_outs.put(id, tx.now)
}

export query preview_check_out(user: User, db: State, id: Text) -> List<Handover> {
  access.check_shift(user, id)
  var trial = copy db

  // allow(lost-edit): This is only a preview.
  trial.shifts.remove(id)
  forecast.of(trial).handovers
}

pub data Choice { area_id: Text, forecast: Forecast }

// What checking in to each area, or moving there, would do.
export query preview_areas(user: User, db: State, id: Text) -> List<Choice> {
  access.check_shift(user, id)
  check_is_leader(db, id)
  db.areas.keys().map(area_id => Choice { area_id, forecast: forecast_from(db, id, area_id) })
}

fn forecast_from(db: State, id: Str, area_id: Str) -> Forecast {
  var trial = copy db

  // allow(lost-edit): This is only a preview.
  trial.shifts.put(id, Shift { started: Moment.epoch(), area_id })  // No plan looks at the time.
  forecast.of(trial)
}
