// The coordinators' list of the tools that need a pass.
import ../../src/tools
import ./layout { Shell }

view ToolsScreen() at "/tools" in Shell {
  live all_tools = await Server.tools.list()

  <title>"Tools"</title>
  <h1>"Tools"</h1>
  <ul class="list">
    for tool in @all_tools { <li>{tool.details.name}</li> }
  </ul>
}
