// The parts of the site, which coordinators keep a list of.
import calls { Edit, Seen }
import unicode
import server/backend { Staff, Tx }
import server/store
import ./names
import ./state { most_areas, State }

pub type AreaName = state.AreaName

pub data Area { key id: Text, name: AreaName }

pub fn by_name(db: State) -> List<Area> {
  areas = db.areas.map((id, area) => Area { id, name: area.name })
  areas.sorted_by(area => unicode.name_key(area.name))
}

export query list(_: Staff, db: State) -> List<Area> { by_name(db) }

export mutation add(_: Staff, edit db: State, edit tx: Tx, name: AreaName) -> Text {
  if db.areas.size >= most_areas {
    fail calls.invalid("A site can have up to {most_areas} areas.")
  }

  id = tx.new_id()
  db.areas[id] = state.Area { name: name_to_save(db, id, name) }
  id
}

export mutation rename(_: Staff, edit db: State, id: Text, change: Edit<AreaName>) -> AreaName {
  area = find(db, id)
  name = name_to_save(db, id, change.over(area.name))
  db.areas[id] = state.Area { ..area, name }
  name
}

export mutation remove(_: Staff, edit db: State, seen: Seen<Area>) {
  id = seen.value.id
  saved = db.areas.get(id) else return
  seen.check_unchanged(Area { id, name: saved.name })
  if db.areas.size <= 1 { fail calls.invalid("A site needs at least one area.") }
  if db.passes.all().values().first_where(pass => pass.area_id == id) is some(pass) {
    fail calls.invalid("{db.name_of(pass.holder_id)} still has a pass for this area.")
  }

  if db.shifts.all().keys().first_where(it => db.shifts.get(it)?.area_id == id) is some(leader_id) {
    fail calls.invalid("{db.name_of(leader_id)} is still checked in there.")
  }

  forget_sightlines(edit db.sightlines, id)
  _ = db.areas.swap_remove(id)
}

fn forget_sightlines(edit sightlines: store.Table<(Text, Text), state.Sightline>, id: Str) {
  for key in sightlines.all().keys() {
    if key.0 == id or key.1 == id { sightlines.remove(key) }
  }
}

pub fn find(db: State, id: Str) -> state.Area {
  copy db.areas.get(id) else fail calls.not_found("That area has been removed.")
}

// While there's only one area, nobody is asked to choose, and so a call may name none.
pub fn chosen_id(db: State, choice: Text?) -> Text {
  claim if succeeds {
    db.areas.has(result) and (choice is none or choice == result)
  }

  if choice is some(id) {
    _ = find(db, id)
    return id
  }

  [only_id] = db.areas.keys() else fail calls.invalid("Choose an area.")
  only_id
}

// The board only names areas when there are several.
pub fn label(db: State, id: Str) -> Text? {
  if db.areas.size > 1 { db.area_name(id) } else { none }
}

fn name_to_save(db: State, id: Str, typed: AreaName) -> AreaName {
  names.check_readable(typed)
  others = db.areas.keys().filter(other => other != id).map(other => db.area_name(other))
  names.free_name(:area, typed, others)
}
