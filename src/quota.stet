// New entries push old ones out of the log, so this limits how fast one account can add them.
import server/saved_state { Tx }
import server/store
import ./change_kind { ChangeKind }
import ./roles { Role }

// That's one every few minutes, all through a working day.
const changes_per_day = 200

// An account's day begins with its first change.
pub data Tally { since: Moment, changes: Int = 0 }

// What someone at the limit is told. It's none for a change that isn't counted.
table refusal_for(kind: ChangeKind) -> Literal? {
  :leader_move               => "You've made too many changes today. Check out instead."
  :other_logged              => "You've made too many changes today. Ask a coordinator."
  :winding_down or :unlogged => none
}

// Refuses the change if it's one too many.
pub fn count_change(edit tallies: store.Table<Text, Tally>, edit tx: Tx, kind: ChangeKind) {
  refusal = refusal_for(kind) else return
  if tx.role >= Role.coordinator.rank() { return }
  var tally = current(tallies, tx.user_id, tx.now)
  tally.changes += 1
  tallies.put(tx.user_id, tally)
  tx.guard_rule("no account floods the log", tally.changes <= changes_per_day, message: refusal)
}

pub fn is_used_up(tallies: store.Table<Text, Tally>, person_id: Str, now: Moment) -> Bool {
  current(tallies, person_id, now).changes >= changes_per_day
}

fn current(tallies: store.Table<Text, Tally>, person_id: Str, now: Moment) -> Tally {
  if tallies.get(person_id) is some(saved) and now < saved.since + 24h { return saved }
  Tally { since: now }
}
