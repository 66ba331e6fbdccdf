// What a coordinator does from the board for other people.
import widgets/dialog
import widgets/toasts
import ../../src/board { Board }
import ../../src/passes
import ../../src/people
import ./person_picker { PersonPicker }

pub view DeskButtons(site: Board) {
  var is_giving = false

  <button class="primary" disabled={site.tools.is_empty()} on.click={@is_giving = true}>
    "Give a pass"
  </button>
  if @is_giving {
    <GivePassDialog site={site} on.close={@is_giving = false}/>
  }
}

view GivePassDialog(site: Board, on.close) {
  live everyone = Server.people.list()

  <dialog.Dialog aria-label="A pass for someone else" on.close={on.close()}>
    <form
      on.submit={
        number = await Server.passes.request(form)
        toasts.show("Pass #{number} is on the board.")
        on.close()
      }
    >
      <h2>"A pass for someone else"</h2>
      <PersonPicker label="Volunteer" candidates={@everyone else []}/>
      <label>
        "Tool"
        <select name="tool_id" required>
          <option value="">"Choose a tool"</option>
          for tool in site.tools { <option value={tool.id}>{tool.name}</option> }
        </select>
      </label>
      <p class="muted">
        "If they aren't listed, add them as a walk-in under " <a href="/people">"People"</a> "."
      </p>
      <footer>
        <button type="button" on.click={on.close()}>"Cancel"</button>
        <button class="primary">"Add to the line"</button>
      </footer>
    </form>
  </dialog.Dialog>
}
