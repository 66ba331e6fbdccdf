// The coordinators' log, a day at a time.
import locale
import time
import extra/data_table { DataTable }
import ../../src/site_log
import ./layout { Shell }

view LogScreen() at "/log" in Shell {
  var day = locale.local_date(Clock.now())

  <title>"Log"</title>
  <header>
    <hgroup>
      <h1>"Log"</h1><p>"Who had which tool, and who was watching. The newest is first."</p>
    </hgroup>
    <div><input type="date" aria-label="Day" value={edit @day}/></div>
  </header>
  if bounds_of(@day) is some((start, end)) {
    <LogTable start={start} end={end}/>
  } else {
    <p class="empty">"Choose a day."</p>
  }
}

fn bounds_of(chosen: time.Date?) -> (Moment, Moment)? {
  day = try chosen
  midnight = time.TimeOfDay { hour: 0, minute: 0, second: 0, ms: 0 }
  (try locale.moment_at(day, midnight), try locale.moment_at(try day.plus_days(1), midnight))
}

view LogTable(start: Moment, end: Moment) {
  live entries = Server.site_log.for_day(start, end)
  live columns = [
    data_table.column("at", "Time", searchable: false),
    data_table.column("person", "Person", filter: true),
    data_table.column("event", "What happened", filter: true),
    data_table.column("detail", "Details", cell_class: "wrap"),
    data_table.column("caused_by", "Caused by"),
  ]
  live table = data_table.table(@entries, entry => entry.id, @columns)

  <DataTable table={@table} label="The day's log" empty="Nothing happened on this day.">
    view cell(entry, field) {
      match field {
        "at" => "{locale.moment_time(entry.at)}"
        "event" => <span class="badge" class.danger={entry.is_stop}>{entry.event}</span>
        else => "{@table.cell_text(entry, field)}"
      }
    }
  </DataTable>
}
