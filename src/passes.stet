// Requesting and returning passes. Who then watches whom is decided at the end of each change, by
// supervision.stet.
import calls
import server/backend { Tx, User }
import ./access
import ./people
import ./state { Pass, State }
import ./tools

// Returns the new pass's number.
export mutation request(
  user: User,
  edit db: State,
  edit tx: Tx,
  person_id: Text,
  tool_id: Text,
) -> Int {
  access.check_request(user, person_id)
  people.check_active(db, tx, person_id)
  _ = tools.find(db, tool_id)
  if db.pass_held_by(person_id) is some(number) {
    fail calls.invalid("{db.name_of(person_id)} already has pass #{number}. Return that one first.")
  }

  if db.shifts.has(person_id) {
    fail calls.invalid("A leader has to check out before taking a pass.")
  }

  db.last_pass_number += 1
  db.passes.insert(db.last_pass_number, Pass { holder_id: person_id, tool_id, requested: tx.now })
  db.last_pass_number
}

export mutation end(user: User, edit db: State, number: Int) {
  pass = db.passes.get(number) else return
  access.check_end(user, pass)
  db.passes.remove(number)
}

export mutation confirm_tool_down(user: User, edit db: State, number: Int) {
  pass = db.passes.get(number) else return
  access.check_confirm(db, user, pass)
  if pass.status is :must_stop { db.passes.put(number, Pass { ..pass, status: :paused }) }
}
