// Which areas are in sight of each other, as coordinators have marked them.
import calls
import server/backend { Staff }
import ./areas
import ./areas { Area }
import ./state { sightline_key, State }

pub data Sightline { from: Area, to: Area, is_clear: Bool, times_blocked: Int }

// Has each pair both ways round, by name.
export query list(_: Staff, db: State) -> List<Sightline> {
  all_areas = areas.by_name(db)
  all_areas.flat_map(from => all_areas.filter(to => to.id != from.id).map(to => {
    saved = db.sightline(from.id, to.id)
    Sightline { from, to, is_clear: saved.is_clear, times_blocked: saved.times_blocked }
  }))
}

// `times_blocked` is what the screen showed. If this call was held up, a wall may have gone up.
export mutation mark_clear(
  _: Staff,
  edit db: State,
  one_id: Text,
  other_id: Text,
  times_blocked: Int,
) {
  saved = find(db, one_id, other_id)
  if saved.times_blocked != times_blocked {
    fail calls.invalid("Those have been marked as out of sight since. Check, and try again.")
  }

  db.sightlines.put(sightline_key(one_id, other_id), state.Sightline { ..saved, is_clear: true })
}

export mutation mark_blocked(_: Staff, edit db: State, one_id: Text, other_id: Text) {
  times_blocked = find(db, one_id, other_id).times_blocked + 1
  db.sightlines.put(sightline_key(one_id, other_id), state.Sightline {
    is_clear: false,
    times_blocked,
  })
}

fn find(db: State, one_id: Str, other_id: Str) -> state.Sightline {
  _ = (areas.find(db, one_id), areas.find(db, other_id))
  if one_id == other_id { fail calls.invalid("Choose two different areas.") }
  db.sightline(one_id, other_id)
}
