// The coordinators' log, a day at a time.
import locale
import time
import extra/data_table { DataTable }
import ../../src/site_log { Part, Place }
import ./layout { Shell }

view LogScreen() at "/log" in Shell {
  var day = locale.local_date(Clock.now())

  <title>"Log"</title>
  <header>
    <hgroup>
      <h1>"Log"</h1><p>"Who had which tool, and who was watching. The newest is first."</p>
    </hgroup>
    <div><input type="date" aria-label="Day" value={edit @day}/></div>
  </header>
  if bounds_of(@day) is some((start, end)) {
    <LogTable start={start} end={end}/>
  } else {
    <p class="empty">"Choose a day."</p>
  }
}

fn bounds_of(chosen: time.Date?) -> (Moment, Moment)? {
  day = try chosen
  midnight = time.TimeOfDay { hour: 0, minute: 0, second: 0, ms: 0 }
  (try locale.moment_at(day, midnight), try locale.moment_at(try day.plus_days(1), midnight))
}

view LogTable(start: Moment, end: Moment) {
  var place = Place.newest
  live part = Server.site_log.for_day(start, end, @place)
  live columns = [
    data_table.column("at", "Time", searchable: false),
    data_table.column("person", "Person", filter: true),
    data_table.column("event", "What happened", filter: true),
    data_table.column("detail", "Details", cell_class: "wrap"),
    data_table.column("caused_by", "Caused by"),
  ]
  live table = data_table.table(@part?.entries, entry => entry.id, @columns)
  live if_empty = if @part?.dropped_through is some(dropped) and start <= dropped {
    "The log no longer goes back this far."
  } else {
    "Nothing happened on this day."
  }

  task open_new_day {
    restart on start

    @place = :newest
  }

  task open_new_part {
    restart on @place

    @table.show(@table.shown_query.with_page(1))
  }

  if @part?.dropped_through is some(dropped) {
    // Showing a time cuts off its fraction of a second, so this rounds it up.
    <p class="alert warning">
      "The log is complete from {locale.date_time(dropped + 1s, time_style: :medium)}. "
      "Older entries have been dropped to make room."
    </p>
  }
  if @part is some(part) and part.newer_count + part.older_count > 0 {
    <PartChooser part={part} place={edit @place}/>
  }
  <DataTable table={@table} label="The day's log" empty={@if_empty}>
    view cell(entry, field) {
      match field {
        "at" => "{locale.moment_time(entry.at)}"
        "event" => <span class="badge" class.danger={entry.is_stop}>{entry.event}</span>
        else => "{@table.cell_text(entry, field)}"
      }
    }
  </DataTable>
}

view PartChooser(part: Part, edit place: Place) {
  live last = part.newer_count + part.entries.size

  <div class="row log-parts">
    if not part.entries.is_empty() {
      <p role="status">
        "Entries {(part.newer_count + 1).with_commas()} to {@last.with_commas()} "
        "of this day's {(@last + part.older_count).with_commas()}. "
        "Searching, filtering and sorting cover only these."
      </p>
    }
    <div class="row end">
      <button disabled={@place is :newest} on.click={@place = :newest}>"Newest"</button>
      <button
        disabled={part.newer_count == 0}
        on.click={@place = part.entries.first().map(it => Place.after(it.at, it.id)) else :oldest}
      >
        "Newer"
      </button>
      <button
        disabled={part.older_count == 0}
        on.click={@place = part.entries.last().map(it => Place.before(it.at, it.id)) else :oldest}
      >
        "Older"
      </button>
      <button disabled={part.older_count == 0} on.click={@place = :oldest}>"Oldest"</button>
    </div>
  </div>
}
