// Closing an area, as for rain or a crane lift, and reopening it.
import calls
import server/backend { Staff, User }
import ./access
import ./areas
import ./forecast
import ./forecast { Handover }
import ./state { Area, State }

// A press counts even if the area is closed already, since a reopening may be on its way.
export mutation close(user: User, edit db: State, id: Text) {
  claim if succeeds {
    (old db).areas.get(id) is some(was)
      and db.areas.get(id) is some(now)
      and now.is_closed
      and now.close_count > was.close_count
  }

  access.check_close(db, user)
  area = areas.find(db, id)
  db.areas[id] = Area { ..area, is_closed: true, close_count: area.close_count + 1 }
}

// `close_count` is what the board showed. If this call was held up, there may be a new danger.
export mutation reopen(_: Staff, edit db: State, id: Text, close_count: Int) {
  claim succeeds == ((old db).areas.get(id)?.close_count == close_count)

  area = areas.find(db, id)
  if area.close_count != close_count {
    fail calls.invalid("Someone has closed {area.name} again since. Ask why before you reopen it.")
  }

  db.areas[id] = Area { ..area, is_closed: false }
}

// The passes there have kept their places, so they may displace later ones elsewhere.
export query preview_reopening(_: Staff, db: State, id: Text) -> List<Handover> {
  var trial = copy db
  trial.areas[id] = Area { ..areas.find(db, id), is_closed: false }
  forecast.of(trial).handovers
}
