// The coordinators' table of leaders.
import calls
import fields
import extra/data_table { DataTable }
import widgets/dialog
import ../../src/leaders { Leader }
import ../../src/people
import ../../src/tools { Tool }
import ./layout { Shell }
import ./leader_forms { LeaderEditor, NewLeaderDialog }

data LeaderRow { id: Text, name: Text, tools: Text, limit: Int, status: Text }

LeaderRow is fields.Fields

fn row_for(leader: Leader, all_tools: [Tool]) -> LeaderRow {
  their_tools = all_tools.filter(tool => leader.training.tool_ids.has(tool.id))
  LeaderRow {
    id: leader.id,
    name: leader.name,
    tools: their_tools.map(tool => Text(tool.details.name)).join(", "),
    limit: leader.training.limit,
    status: if leader.is_checked_in { "Checked in" } else { "Away" },
  }
}

view LeadersScreen() at "/leaders" in Shell {
  live all_leaders = await Server.leaders.list()
  live all_tools = await Server.tools.list()
  live everyone = await Server.people.list()
  live candidates =
    @everyone.filter(person => not @all_leaders.any(leader => leader.id == person.id))
  var is_adding = false

  <title>"Leaders"</title>
  <header>
    <hgroup>
      <h1>"Leaders"</h1>
      <p>"Which tools each one can supervise, and how many people they can watch."</p>
    </hgroup>
    <button class="primary" disabled={@all_tools.is_empty()} on.click={@is_adding = true}>
      "Add a leader"
    </button>
  </header>
  if @all_tools.is_empty() {
    <p class="alert">
      <span>"First " <a href="/tools">"list the tools"</a> " that need a pass."</span>
    </p>
  }
  <LeaderTable all_leaders={@all_leaders} all_tools={@all_tools}/>
  if @is_adding {
    <NewLeaderDialog candidates={@candidates} all_tools={@all_tools} on.close={@is_adding = false}/>
  }
}

view LeaderTable(all_leaders: List<Leader>, all_tools: List<Tool>) {
  live columns = [
    data_table.column("name", "Leader"),
    data_table.column("tools", "Can supervise", cell_class: "wrap"),
    data_table.column("limit", "Limit"),
    data_table.column("status", "Status", filter: true),
    data_table.actions_column("Actions", width: 170),
  ]
  live rows = all_leaders.map(leader => row_for(leader, all_tools))
  live table = data_table.table(@rows, row => row.id, @columns, default_sort: "name")

  <DataTable table={@table} label="All leaders" empty="Nobody is a leader yet.">
    view cell(row, field) {
      leader = all_leaders.first_where(it => it.id == row.id) else return
      match field {
        "name" => <strong>{row.name}</strong>
        "status" => <span class="status" class.success={leader.is_checked_in}>{row.status}</span>
        "actions" => <LeaderButtons leader={leader} all_tools={all_tools}/>
        else => "{@table.cell_text(row, field)}"
      }
    }
  </DataTable>
}

view LeaderButtons(leader: Leader, all_tools: List<Tool>) {
  live decision = calls.deciding_on(leader)
  var is_editing = false

  <button class="ghost small" aria-label="Edit {leader.name}" on.click={@is_editing = true}>
    "Edit"
  </button>
  <button
    class="ghost small"
    aria-label="Remove {leader.name}"
    on.click={
      detail = if leader.is_checked_in {
        "That checks them out, which may stop someone's work."
      } else {
        "They can still volunteer."
      }
      if await dialog.confirm(
        "Remove {leader.name} as a leader?",
        detail,
        accept: "Remove",
        is_destructive: true,
      ) {
        await Server.leaders.remove(@decision.seen)
      }
    }
  >
    "Remove"
  </button>
  if @is_editing {
    <LeaderEditor leader={leader} all_tools={all_tools} on.close={@is_editing = false}/>
  }
}
