// The tools that need a pass, which coordinators keep a list of.
import unicode
import server/backend { Staff }
import ./state { State }

pub type ToolKind = state.ToolKind

pub data ToolDetails { name: state.ToolName, kind: ToolKind = :saw }
pub data Tool { key id: Text, details: ToolDetails }

fn details_of(saved: state.Tool) -> ToolDetails {
  ToolDetails { name: saved.name, kind: saved.kind }
}

pub fn by_name(db: State) -> List<Tool> {
  tools = db.tools.all().map(row => Tool { id: row.key(), details: details_of(row.value()) })
  tools.sorted_by(tool => unicode.name_key(tool.details.name))
}

export query list(_: Staff, db: State) -> List<Tool> { by_name(db) }
