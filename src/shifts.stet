// Leaders checking in and out.
import calls
import server/backend { Tx, User }
import ./access
import ./state { Shift, State }

export mutation check_in(user: User, edit db: State, edit tx: Tx, id: Text) {
  access.check_shift(user, id)
  if not db.leaders.has(id) {
    fail calls.forbidden("Only someone whom a coordinator has recorded as a leader can check in.")
  }

  if db.pass_held_by(id) is not none {
    fail calls.invalid("{db.name_of(id)}'s own pass has to be returned first.")
  }

  if not db.shifts.has(id) { db.shifts.insert(id, Shift { started: tx.now }) }
}

// This is never refused for the sake of those being watched. The leader is walking away whatever
// the answer is, and the board has to know.
export mutation check_out(user: User, edit db: State, id: Text) {
  access.check_shift(user, id)
  db.shifts.remove(id)
}
