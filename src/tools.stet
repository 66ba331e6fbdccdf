// The tools that need a pass, which coordinators keep a list of.
import calls { Edit, Seen }
import unicode
import server/backend { Staff, Tx }
import server/store
import ./names
import ./state { State }

pub type ToolKind = state.ToolKind

pub data ToolDetails { name: state.ToolName, kind: ToolKind = :saw }
pub data Tool { key id: Text, details: ToolDetails }

fn details_of(saved: state.Tool) -> ToolDetails {
  ToolDetails { name: saved.name, kind: saved.kind }
}

pub fn by_name(db: State) -> List<Tool> {
  tools = db.tools.all().map(row => Tool { id: row.key(), details: details_of(row.value()) })
  tools.sorted_by(tool => unicode.name_key(tool.details.name))
}

export query list(_: Staff, db: State) -> List<Tool> { by_name(db) }

export mutation add(_: Staff, edit db: State, edit tx: Tx, details: ToolDetails) -> Text {
  id = tx.new_id()
  _ = save(edit db, id, details)
  id
}

const usual_tools: List<ToolDetails> = [
  ToolDetails { name: "Circular saw", kind: :saw },
  ToolDetails { name: "Miter saw", kind: :saw },
  ToolDetails { name: "Nail gun", kind: :nailer },
  ToolDetails { name: "Power drill", kind: :drill },
  ToolDetails { name: "Scaffold", kind: :height },
]

// Gives a new site a list to start from.
export mutation add_usual(_: Staff, edit db: State, edit tx: Tx) {
  for details in usual_tools {
    if not names.is_among(details.name, tool_names(db)) { _ = save(edit db, tx.new_id(), details) }
  }
}

export mutation update(
  _: Staff,
  edit db: State,
  id: Text,
  change: Edit<ToolDetails>,
) -> ToolDetails {
  details = change.over(details_of(find(db, id)))
  save(edit db, id, details)
}

export mutation remove(_: Staff, edit db: State, seen: Seen<Tool>) {
  id = seen.value.id
  saved = db.tools.get(id) else return
  seen.check_unchanged(Tool { id, details: details_of(saved) })
  if db.passes.all().values().first_where(pass => pass.tool_id == id) is some(pass) {
    fail calls.invalid("{db.name_of(pass.holder_id)} still has a pass for this tool.")
  }

  take_off_lists(edit db.leaders, id)
  db.tools.remove(id)
}

fn take_off_lists(edit leaders: store.Table<Text, state.Leader>, id: Str) {
  claim every person_id: Text {
    is_without(id, (old leaders).row(person_id), leaders.row(person_id))
  }

  person_ids = leaders.all().keys()
  for done, person_id in person_ids {
    invariant every other: Text {
      if person_ids[..done].has(other) {
        is_without(id, (old leaders).row(other), leaders.row(other))
      } else {
        identical(leaders.row(other), (old leaders).row(other))
      }
    }

    _ = leaders.update(person_id, leader => leader.tool_ids.retain(tool_id => tool_id != id))
  }
}

spec fn is_without(id: Str, before: state.Leader?, after: state.Leader?) -> Bool {
  match (before, after) {
    (some(was), some(now)) => now.limit == was.limit and every tool_id: Text {
      now.tool_ids.has(tool_id) == (was.tool_ids.has(tool_id) and tool_id != id)
    }
    (none, none) => true
    else => false
  }
}

pub fn find(db: State, id: Str) -> state.Tool {
  db.tools.get(id) else fail calls.not_found("That tool has been taken off the list.")
}

fn tool_names(db: State, except_id: Str = "") -> List<Text> {
  db.tools.all().keys().filter(id => id != except_id).map(id => db.tool_name(id))
}

fn save(edit db: State, id: Str, details: ToolDetails) -> ToolDetails {
  // A tool may keep an unreadable name that an earlier release saved.
  if db.tools.get(id)?.name != details.name { names.check_readable(details.name) }
  name = names.free_name(:tool, details.name, tool_names(db, except_id: id))
  db.tools.put(id, state.Tool { name, kind: details.kind })
  ToolDetails { name, kind: details.kind }
}
