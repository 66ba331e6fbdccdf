// The choice of an area and a tool, for a request or a switch.
import icons { Icon }
import ../../src/board { Board, Pass, Tool, ToolInArea }
import ./board_facts { has_several_areas }
import ./pass_parts { AreaOptions }
import ./tool_icon { ToolIcon }

pub data Pick { tool_id: Text, area_id: Text }

// `tools` have the outlooks to show, and `current` is the pass that a switch starts from.
pub view ToolChoices(site: Board, tools: List<Tool>, current: Pass? = none, on.pick: Pick) {
  var chosen_id = current?.area_id else ""
  live has_choice = has_several_areas(site)
  live area = site.areas.first_where(it => it.id == @chosen_id or not @has_choice)

  if @has_choice {
    <label>
      if current is some(pass) and not pass.is_mine {
        "Where will {pass.holder} work?"
      } else {
        "Where will you work?"
      }
      <select value={@area?.id else ""} on.change={@chosen_id = value}>
        <AreaOptions site={site}/>
      </select>
    </label>
  }
  for tool in tools {
    here = tool.by_area.first_where(it => @area?.id == it.area_id) else continue
    <button
      class="plain tool-choice"
      on.click={await on.pick(Pick { tool_id: tool.id, area_id: here.area_id })}
    >
      <ToolIcon kind={tool.kind}/>
      <span class="pass-summary">
        <strong>{tool.name}</strong><ToolOutlook tool={here} is_only_area={not @has_choice}/>
        if current is some(pass) and (pass.tool_id, pass.area_id) == (tool.id, here.area_id) {
          <span class="badge">"Current pass"</span>
        }
      </span>
      <Icon name={if current is none { icons.plus } else { icons.arrow_right }}/>
    </button>
  }
}

view ToolOutlook(tool: ToolInArea, is_only_area: Bool) {
  live line = if tool.waiting == 0 { "" } else { ", {tool.waiting} waiting" }

  match tool.outlook {
    :has_room => <small class="status success">"Ready now"</small>
    :leaders_full => <small class="status warning">"Leaders full{@line}"</small>
    :area_closed => <small class="status danger">"Area closed{@line}"</small>
    :too_many_changes => <small class="status danger">
      "Too many changes today. Ask a coordinator."
    </small>
    :no_leader if is_only_area => <small class="status">"No leader here{@line}"</small>
    :no_leader => <small class="status">"No leader in sight{@line}"</small>
  }
}
