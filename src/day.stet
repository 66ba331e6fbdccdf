// The end of a working day, whether a coordinator closes it or everyone just goes home.
import calls { Seen }
import server/backend { Staff, Tx }
import server/jobs
import server/store
import ./state { database, State }

// `working` has the numbers of the passes whose holders may still have a tool in their hands. The
// coordinator has been told to stop those people, and wouldn't know about anyone newer.
export mutation close(_: Staff, edit db: State, working: Seen<List<Int>>) {
  numbers = db.passes.all().keys()
  working_now = numbers.filter(number => db.passes.get(number)?.status != :paused)
  working.check_unchanged(
    working_now,
    message: "Someone has just started or stopped work. Check the board, and try again.",
  )
  for number in numbers { db.passes.remove(number) }
  for id in db.shifts.all().keys() { db.shifts.remove(id) }
}

pub fn add_jobs(edit router: backend.Router) {
  router.background(() => end_when_due(db => db.shifts.times(it => it.ends)))
  router.background(() => end_when_due(db => db.passes.times(it => it.ends)))
  router.background(() => end_when_due(db => db.alarms.times(it => it.ends)))
}

fn end_when_due<K: store.SavedKey>(times: pure fn(State) -> store.Times<K>) {
  jobs.when_due(database, times, (db, tx, _) => end_overdue(edit db, tx))
}

// This ends them all in one change. Otherwise a server that was off overnight would hand
// yesterday's passes from one absent leader to the next.
fn end_overdue(edit db: State, tx: Tx) {
  for id, shift in db.shifts.all().to_map() {
    if shift.ends() <= tx.now { db.shifts.remove(id) }
  }

  for number, pass in db.passes.all().to_map() {
    if pass.is_overdue(tx.now) { db.passes.remove(number) }
  }

  for id, alarm in db.alarms.all().to_map() {
    if alarm.ends() <= tx.now { db.alarms.remove(id) }
  }
}
