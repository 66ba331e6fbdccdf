// Requesting, switching and returning passes. Who then watches whom is decided at the end of each
// change, by supervision.stet.
import calls
import server/backend { Tx, User }
import ./access
import ./areas
import ./people
import ./roles { Role }
import ./state { Pass, State, Work }
import ./tools

// Returns the new pass's number.
export mutation request(
  user: User,
  edit db: State,
  edit tx: Tx,
  person_id: Text,
  tool_id: Text,
  area_id: Text? = none,
) -> Int {
  access.check_request(user, person_id)
  people.check_active(db, tx, person_id)
  _ = tools.find(db, tool_id)
  chosen_id = areas.chosen_id(db, area_id)
  if db.pass_held_by(person_id) is some(number) {
    fail calls.invalid("{db.name_of(person_id)} already has pass #{number}. Return that one first.")
  }

  if db.shifts.has(person_id) {
    fail calls.invalid("A leader has to check out before taking a pass.")
  }

  db.alarms.remove(person_id)
  join_line(edit db, Pass { holder_id: person_id, tool_id, area_id: chosen_id, requested: tx.now })
  db.last_pass_number
}

fn join_line(edit db: State, take pass: Pass) {
  db.last_pass_number += 1
  db.passes.insert(db.last_pass_number, pass)
}

// The new pass has a number of its own, so a second switch that was held up finds nothing to
// switch.
export mutation switch(
  user: User,
  edit db: State,
  edit tx: Tx,
  number: Int,
  tool_id: Text,
  area_id: Text,
) {
  claim succeeds
    == ((old db).passes.row(number) is some(was)
      and (was.holder_id == user.id or user.role >= Role.coordinator.rank())
      and was.status is not :must_stop
      and (old db).tools.row(tool_id) is not none
      and (old db).areas.has(area_id))
  claim if fails { identical(db, old db) }
  claim if succeeds and (old db).passes.row(number) is some(was) {
    if (was.tool_id, was.area_id) == (tool_id, area_id) {
      identical(db, old db)
    } else {
      db.passes.row(number) is none
        and db.passes.row((old db).last_pass_number + 1) is some(now)
        and (now.holder_id, now.tool_id, now.area_id) == (was.holder_id, tool_id, area_id)
        and now.switched_from == was.switched_from + [number]
    }
  }

  // Nobody else loses their pass or their place.
  claim every other: Int {
    if other != number and (old db).passes.row(other) is not none {
      identical(db.passes.row(other), (old db).passes.row(other))
    }
  }

  pass = db.passes.get(number)
    else fail calls.invalid("That pass has ended or been switched since. Check the board.")
  access.check_switch(user, pass)
  if pass.status is :must_stop {
    fail calls.invalid("{db.name_of(pass.holder_id)}'s tool has to be confirmed down first.")
  }

  _ = tools.find(db, tool_id)
  _ = areas.find(db, area_id)
  if pass.work() == (Work { tool_id, area_id }) { return }

  if number > db.last_pass_number { panic("no pass is numbered above the last") }

  // Anyone else's switch leaves an alarm on, since its holder may still be using the first tool.
  if access.holds(user, pass) { db.alarms.remove(pass.holder_id) }
  db.passes.remove(number)
  (holder_id, switched_from) = (copy pass.holder_id, pass.switched_from + [number])
  join_line(edit db, Pass { holder_id, tool_id, area_id, requested: tx.now, switched_from })
}

// If this call was held up, the pass may have been switched, and its holder may still be working.
export mutation end(user: User, edit db: State, number: Int) {
  claim if (old db).passes.row(number) is none {
    identical(db, old db) and fails == lives_on(old db, number)
  }

  claim if succeeds { db.passes.row(number) is none }
  claim every other: Int {
    if other != number { identical(db.passes.row(other), (old db).passes.row(other)) }
  }

  if db.passes.get(number) is some(pass) {
    access.check_end(user, pass)
    db.passes.remove(number)
  } else if db.passes.all().values().first_where(it => it.switched_from.has(number)) is some(next) {
    holder = db.name_of(next.holder_id)
    fail calls.invalid("{holder}'s pass was switched and hasn't been ended. Check the board.")
  }
}

spec fn lives_on(db: State, number: Int) -> Bool {
  any entry in db.passes.entries() { entry.1.switched_from.has(number) }
}

// `number` is the ended pass that the page showed. If this call was held up, there may be a new
// one.
export mutation dismiss_alarm(user: User, edit db: State, number: Int) {
  if db.alarms.get(user.id)?.pass_number == number { db.alarms.remove(user.id) }
}

// `last_stopped` is what the board showed. If this call was held up, the holder may have gone back
// to work and been stopped again.
export mutation confirm_tool_down(user: User, edit db: State, number: Int, last_stopped: Moment?) {
  pass = db.passes.get(number) else return
  access.check_confirm(db, user, pass)
  if pass.status is not :must_stop { return }
  if pass.last_stopped != last_stopped {
    holder = db.name_of(pass.holder_id)
    fail calls.invalid("{holder} has been told to stop again. Check that the tool is still down.")
  }

  db.passes.put(number, Pass { ..pass, status: :paused })
}
