// The record of who was watching whom, which a coordinator would need after an accident.
import calls
import fields
import server/backend { Staff }
import ./access
import ./state { Event, State }

pub data Entry {
  id: Text,
  at: Moment,
  person: Text,
  event: Text,
  is_stop: Bool,
  detail: Text,
  caused_by: Text,
}

pub Entry is fields.Fields

table label(event: Event) -> Str {
  :checked_in       => "Checked in"
  :checked_out      => "Checked out"
  :training_changed => "Training changed"
  :renamed          => "Renamed"
  :requested        => "Requested"
  :covered          => "Covered"
  :moved            => "Moved"
  :stopped          => "Told to stop"
  :tool_down        => "Tool down"
  :ended            => "Pass ended"
}

// Gives the newest first. The page says when the day starts and ends, since it knows the time zone.
export query for_day(staff: Staff, db: State, start: Moment, end: Moment) -> List<Entry> {
  if not (0s < end - start <= 26h) { fail calls.invalid("Ask for one day of the log at a time.") }
  var entries = List<Entry>()
  for row in db.log.all().from((start, "")).before((end, "")).reversed() {
    (at, id) = row.key()
    saved = access.log_entry(staff.role, row.value()) else panic("staff may read every entry")
    state.LogEntry { person, event, detail, caused_by } = saved
    entries.push(Entry {
      id,
      at,
      person,
      event: label(event),
      is_stop: event is :stopped,
      detail,
      caused_by,
    })
  }

  entries
}
