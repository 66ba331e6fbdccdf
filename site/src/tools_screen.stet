// The coordinators' list of the tools that need a pass.
import calls
import editing { Draft }
import widgets/dialog
import ../../src/tools { Tool, ToolDetails, ToolKind }
import ./layout { Field, Shell }
import ./tool_icon { ToolIcon, kind_label }

view ToolsScreen() at "/tools" in Shell {
  live all_tools = await Server.tools.list()

  <title>"Tools"</title>
  <hgroup>
    <h1>"Tools"</h1>
    <p>"A beginner needs a pass, and a leader watching, to use any of these."</p>
  </hgroup>
  <div class="with-side">
    if @all_tools.is_empty() {
      <div class="empty">
        <p>"No tools are listed yet."</p>
        <button on.click={await Server.tools.add_usual()}>"Start with the usual five"</button>
      </div>
    } else {
      <ul class="list card tool-list">
        for tool in @all_tools { <ToolRow tool={tool}/> }
      </ul>
    }
    <NewToolForm/>
  </div>
}

view ToolRow(tool: Tool) {
  live name = tool.details.name
  live decision = calls.deciding_on(tool)
  var is_editing = false

  <li>
    <ToolIcon kind={tool.details.kind}/>
    <div><strong>{@name}</strong><small>{kind_label(tool.details.kind)}</small></div>
    <button class="ghost small" aria-label="Edit {@name}" on.click={@is_editing = true}>
      "Edit"
    </button>
    <button
      class="ghost small"
      aria-label="Remove {@name}"
      on.click={
        detail = "It also comes off every leader's list."
        if await dialog.confirm("Remove {@name}?", detail, accept: "Remove", is_destructive: true) {
          await Server.tools.remove(@decision.seen)
        }
      }
    >
      "Remove"
    </button>
    if @is_editing { <ToolEditor tool={tool} on.close={@is_editing = false}/> }
  </li>
}

view NewToolForm() {
  var draft = Draft<ToolDetails>.blank()

  <form
    class="card"
    edits={edit @draft}
    key={1}
    on.submit={
      _ = await Server.tools.add(form)
      form.reset()
    }
  >
    <h2>"Add a tool"</h2>
    <Field label="New tool" value={edit @draft.name} required/>
    <KindField kind={edit @draft.kind}/>
    <button class="primary">"Add tool"</button>
  </form>
}

view ToolEditor(tool: Tool, on.close) {
  var draft = Draft.of(tool.details)

  <dialog.Dialog aria-label="Edit a tool" on.close={on.close()}>
    <form
      edits={edit @draft}
      key={tool.id}
      on.submit={
        await Server.tools.update(tool.id, form)
        on.close()
      }
    >
      <h2>"Edit a tool"</h2>
      <p class="muted">"Its leaders stay the same, so add a different tool as a new one."</p>
      <Field label="Name" value={edit @draft.name} required autofocus/>
      <KindField kind={edit @draft.kind}/>
      <footer>
        <button type="button" on.click={on.close()}>"Cancel"</button>
        <button class="primary">"Save"</button>
      </footer>
    </form>
  </dialog.Dialog>
}

view KindField(edit kind: Draft<ToolKind>) {
  <label>
    "Kind of work"
    <select value={edit @kind}>
      for choice in ToolKind.all {
        <option value={choice.name}>{kind_label(choice)}</option>
      }
    </select>
  </label>
}
