// New entries push old ones out of the log, so this limits how fast one account can add them.
import server/saved_state { Tx }
import server/store
import ./roles { Role }

// That's one every few minutes, all through a working day.
const changes_per_day = 200

// An account's day begins with its first change.
pub data Tally { since: Moment, changes: Int = 0 }

pub const ask_a_coordinator: Literal = "You've made too many changes today. Ask a coordinator."
pub const check_out_instead: Literal = "You've made too many changes today. Check out instead."

// Refuses the change if it's one too many.
pub fn count_change(edit tallies: store.Table<Text, Tally>, edit tx: Tx, refusal: Literal) {
  if tx.role >= Role.coordinator.rank() { return }
  var tally = current(tallies, tx.user_id, tx.now)
  tally.changes += 1
  tallies.put(tx.user_id, tally)
  tx.guard_rule("no account floods the log", tally.changes <= changes_per_day, message: refusal)
}

pub fn is_used_up(tallies: store.Table<Text, Tally>, person_id: Str, now: Moment) -> Bool {
  current(tallies, person_id, now).changes >= changes_per_day
}

fn current(tallies: store.Table<Text, Tally>, person_id: Str, now: Moment) -> Tally {
  if tallies.get(person_id) is some(saved) and now < saved.since + 24h { return saved }
  Tally { since: now }
}
