// Leaders checking in and out.
import calls
import server/backend { Tx, User }
import ./access
import ./areas
import ./state { Shift, State }
import ./supervision

// `last_check_out` is what the board showed. If this call was held up, the leader may have come and
// gone again.
export mutation check_in(
  user: User,
  edit db: State,
  edit tx: Tx,
  id: Text,
  last_check_out: Moment?,
  area_id: Text? = none,
) {
  access.check_shift(user, id)
  if not db.leaders.has(id) {
    fail calls.forbidden("Only someone whom a coordinator has recorded as a leader can check in.")
  }

  if db.pass_held_by(id) is not none {
    fail calls.invalid("{db.name_of(id)}'s own pass has to be returned first.")
  }

  chosen_id = areas.chosen_id(db, area_id)
  if db.shifts.get(id) is some(shift) {
    if shift.area_id == chosen_id { return }
    fail calls.invalid("{db.name_of(id)} is already checked in at {db.area_name(shift.area_id)}.")
  }

  if db.last_check_outs.get(id) != last_check_out {
    fail calls.invalid("{db.name_of(id)} has checked out since. Try again if they're back.")
  }

  db.shifts.insert(id, Shift { started: tx.now, area_id: chosen_id })
}

// This is never refused for the sake of those being watched. The leader is walking away whatever
// the answer is, and the board has to know.
export mutation check_out(user: User, edit db: State, edit tx: Tx, id: Text) {
  access.check_shift(user, id)
  if not db.shifts.has(id) { return }
  db.shifts.remove(id)
  db.last_check_outs.put(id, tx.now)
}

// What would become of someone who is working. With no next leader, they would have to stop.
pub data Handover { key number: Int, holder: Text, tool: Text, area: Text?, next_leader: Text? }

export query preview_check_out(user: User, db: State, id: Text) -> List<Handover> {
  access.check_shift(user, id)
  var handovers = List<Handover>()
  next_ids = supervision.plan(db, without: id)
  for place, (number, pass) in db.passes.all().to_list() {
    next_id = next_ids[place]
    :covered(current_id) = pass.status else continue
    if next_id == current_id { continue }
    handovers.push(Handover {
      number,
      holder: db.name_of(pass.holder_id),
      tool: db.tool_name(pass.tool_id),
      area: areas.label(db, pass.area_id),
      next_leader: next_id.map(leader_id => db.name_of(leader_id)),
    })
  }

  handovers
}
