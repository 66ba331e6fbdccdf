// What each leader may supervise, which coordinators record.
import calls { Edit, Seen }
import server/backend { Staff, Tx }
import ./people
import ./state { State }
import ./tools

pub data Training { tool_ids: List<Text> = [], limit: state.Limit = 3 }
pub data Leader { key id: Text, name: Text, training: Training, is_checked_in: Bool }

fn shown(db: State, id: Str, saved: state.Leader) -> Leader {
  training = Training { tool_ids: saved.tool_ids, limit: saved.limit }
  Leader { id, name: db.name_of(id), training, is_checked_in: db.shifts.has(id) }
}

export query list(_: Staff, db: State) -> List<Leader> {
  db.leaders.all().map(row => shown(db, row.key(), row.value()))
}

export mutation add(_: Staff, edit db: State, edit tx: Tx, training: Training, person_id: Text) {
  people.check_active(db, tx, person_id)
  if db.leaders.has(person_id) {
    fail calls.invalid("{db.name_of(person_id)} is already a leader.")
  }

  _ = save(edit db, person_id, training)
}

export mutation update(_: Staff, edit db: State, id: Text, change: Edit<Training>) -> Training {
  saved = db.leaders.get(id) else fail calls.not_found("That person is no longer a leader.")
  training = change.over(shown(db, id, saved).training)
  save(edit db, id, training)
}

export mutation remove(_: Staff, edit db: State, seen: Seen<Leader>) {
  id = seen.value.id
  saved = db.leaders.get(id) else return
  seen.check_unchanged(shown(db, id, saved))
  db.shifts.remove(id)
  db.leaders.remove(id)
}

fn save(edit db: State, id: Str, training: Training) -> Training {
  for tool_id in training.tool_ids { _ = tools.find(db, tool_id) }

  tool_ids = db.tools.all().keys().filter(tool_id => training.tool_ids.has(tool_id))
  if tool_ids.is_empty() { fail calls.invalid("Choose at least one tool.") }
  db.leaders.put(id, state.Leader { tool_ids, limit: training.limit })
  Training { tool_ids, limit: training.limit }
}
