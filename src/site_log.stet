// The record of who was watching whom, which a coordinator would need after an accident.
import calls
import fields
import server/backend { Staff }
import server/private_rows { Private }
import server/store
import ./access
import ./state { Event, LogKey, State }

pub data Entry {
  id: Text,
  at: Moment,
  person: Text,
  event: Text,
  is_stop: Bool,
  detail: Text,
  caused_by: Text,
}

pub Entry is fields.Fields

table label(event: Event) -> Str {
  :checked_in       => "Checked in"
  :checked_out      => "Checked out"
  :changed_area     => "Changed area"
  :training_changed => "Training changed"
  :renamed          => "Renamed"
  :requested        => "Requested"
  :switched         => "Switched"
  :covered          => "Covered"
  :moved            => "Moved"
  :stopped          => "Told to stop"
  :tool_down        => "Tool down"
  :ended            => "Pass ended"
  :area_closed      => "Area closed"
  :area_reopened    => "Area reopened"
  :sight_changed    => "Sight changed"
}

// Where in a day to read. A part that's next to an entry stays put as others are added or dropped.
pub type Place = newest | oldest | before(at: Moment, id: Text) | after(at: Moment, id: Text)

// The entries have the newest first, and the counts are of the rest of their day.
pub data Part {
  entries: List<Entry>,
  newer_count: Int,
  older_count: Int,
  dropped_through: Moment?,  // The log is complete after this. It's none if nothing has gone.
}

// That's 4,000 ordinary entries, so most days have only one part.
const part_bytes = 1_000_000

// The page says when the day starts and ends, since it knows the time zone.
export query for_day(
  staff: Staff,
  db: State,
  start: Moment,
  end: Moment,
  place: Place = :newest,
) -> Part {
  if not (0s < end - start <= 26h) { fail calls.invalid("Ask for one day of the log at a time.") }
  day_count = db.log.all().from(start).before(end).count()
  rows_ahead = rows_from(db, start, end, place).count()
  var entries = List<Entry>(), bytes = 0
  for row in rows_from(db, start, end, place) {
    stored = row.value()
    entries.push(shown_entry(staff, row.key(), stored))
    bytes += access.log_entry_bytes(stored)
    if bytes >= part_bytes { break }
  }

  (skipped, unread) = (day_count - rows_ahead, rows_ahead - entries.size)
  dropped_through = db.log_dropped_through
  if place is :newest | :before(_, _) {
    Part { entries, newer_count: skipped, older_count: unread, dropped_through }
  } else {
    Part { entries: entries.reversed(), newer_count: unread, older_count: skipped, dropped_through }
  }
}

fn rows_from(
  db: State,
  start: Moment,
  end: Moment,
  place: Place,
) -> store.Iter<LogKey, Private<state.LogEntry>> {
  from db

  day = db.log.all().from(start).before(end)
  match place {
    :newest => day.reversed()
    :oldest => day
    :before(at, id) => day.before((at, id)).reversed()
    :after(at, id) => day.after((at, id))
  }
}

fn shown_entry(staff: Staff, key: LogKey, stored: Private<state.LogEntry>) -> Entry {
  (at, id) = key
  saved = access.log_entry(staff.role, stored) else panic("staff may read every entry")
  state.LogEntry { person, event, detail, caused_by } = saved
  Entry { id, at, person, event: label(event), is_stop: event is :stopped, detail, caused_by }
}
