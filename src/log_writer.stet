// Writes the log by comparing the site before and after each change, so that no mutation can leave
// something out.
import server/private_rows { Private }
import server/saved_state { Tx }
import ./access
import ./state { Event, LogEntry, LogKey, Pass, State }

pub fn record(before: State, edit after: State, edit tx: Tx) {
  claim identical(after, State { ..old after, log: after.log, log_bytes: after.log_bytes })
  claim every key: LogKey {
    (old after).log.row(key) is none or identical(after.log.row(key), (old after).log.row(key))
  }

  caused_by = after.names.get(tx.user_id) else "Time limit"
  happenings = renamings(before, after)
    + area_changes(before, after, tx.user_id)
    + leader_changes(before, after)
    + pass_changes(before, after)
  for happening in happenings {
    person = after.names.get(happening.person_id) else before.name_of(happening.person_id)
    entry = LogEntry { person, event: happening.event, detail: happening.detail, caused_by }
    stored = Private(access.log_owner, entry)
    after.log_bytes += access.log_entry_bytes(stored)
    after.log.insert((tx.now, tx.new_id()), stored)
  }
}

data Happening { person_id: Text, event: Event, detail: Text = "" }

// Without this, someone could put their own doings in the log under another's name.
fn renamings(before: State, after: State) -> List<Happening> {
  var found = List<Happening>()
  _ = after.names.all_changes(before.names, (person_id, old_name, new_name) => {
    if (old_name, new_name) is (some(was), some(_)) {
      found.push(Happening { person_id, event: :renamed, detail: "Was {was}" })
    }

    true
  })

  found
}

// An entry about an area goes under the name of whoever made the change.
fn area_changes(before: State, after: State, person_id: Str) -> List<Happening> {
  var found = List<Happening>()
  for id, area in after.areas {
    if area.is_closed == (before.areas.get(id)?.is_closed else false) { continue }
    event: Event = if area.is_closed { :area_closed } else { :area_reopened }
    found.push(Happening { person_id, event, detail: area.name })
  }

  _ = after.sightlines.all_changes(before.sightlines, (key, was, now) => {
    if now is some(line) and line.is_clear != (was?.is_clear else false) {
      pair = [after.area_name(key.0), after.area_name(key.1)].sorted().join(" and ")
      detail = if line.is_clear { "{pair}: in sight" } else { "{pair}: out of sight" }
      found.push(Happening { person_id, event: :sight_changed, detail })
    }

    true
  })

  found
}

fn leader_changes(before: State, after: State) -> List<Happening> {
  var found = List<Happening>()
  for person_id in Set.of(before.leaders.all().keys() + after.leaders.all().keys()) {
    match (before.shifts.get(person_id), after.shifts.get(person_id)) {
      (none, some(now)) => found.push(Happening {
        person_id,
        event: :checked_in,
        detail: after.area_name(now.area_id),
      })
      (some(was), none) => found.push(Happening {
        person_id,
        event: :checked_out,
        detail: before.area_name(was.area_id),
      })
      (some(was), some(now)) if was.area_id != now.area_id => {
        detail = "{before.area_name(was.area_id)} to {after.area_name(now.area_id)}"
        found.push(Happening { person_id, event: :changed_area, detail })
      }
      else => {}
    }

    if before.leaders.get(person_id) != after.leaders.get(person_id) {
      found.push(Happening {
        person_id,
        event: :training_changed,
        detail: training(after, person_id),
      })
    }
  }

  found
}

fn training(site: State, person_id: Str) -> Text {
  leader = site.leaders.get(person_id) else return "No longer a leader"
  names = leader.tool_ids.map(id => site.tool_name(id))
  (names + ["limit {leader.limit}"]).join(", ")
}

fn pass_changes(before: State, after: State) -> List<Happening> {
  var found = List<Happening>()
  for number, pass in before.passes.all().to_map() {
    if after.passes.has(number) { continue }
    found.push(match after.passes.find(it => it.holder, pass.holder_id) {
      some((new_number, new_pass)) => Happening {
        person_id: pass.holder_id,
        event: :switched,
        detail: "{described(before, number, pass)} to {described(after, new_number, new_pass)}",
      }
      none => about_pass(before, number, pass, :ended)
    })
  }

  for number, pass in after.passes.all().to_map() {
    earlier = before.passes.get(number)?.status
    if before.pass_held_by(pass.holder_id) is none {
      found.push(about_pass(after, number, pass, :requested))
    }

    if status_event(earlier else :paused, pass.status) is some(event) {
      found.push(about_pass(after, number, pass, event))
    }
  }

  found
}

fn described(site: State, number: Int, pass: Pass) -> Text {
  "{site.tool_name(pass.tool_id)} at {site.area_name(pass.area_id)} #{number}"
}

fn status_event(was: state.PassStatus, now: state.PassStatus) -> Event? {
  if was == now { return none }
  match now {
    :covered(_) => if was is :covered(_) { :moved } else { :covered }
    :must_stop => :stopped
    :paused => :tool_down
  }
}

fn about_pass(site: State, number: Int, pass: Pass, event: Event) -> Happening {
  var detail = "{site.area_name(pass.area_id)}: {site.tool_name(pass.tool_id)} #{number}"
  if event is :covered | :moved and pass.status is :covered(leader_id) {
    detail += ", with {site.name_of(leader_id)}"
  }

  Happening { person_id: pass.holder_id, event, detail }
}
