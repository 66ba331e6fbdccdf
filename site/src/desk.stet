// What a coordinator does from the board for other people.
import calls { Seen }
import locale
import widgets/dialog
import widgets/toasts
import ../../src/board { Board, Pass }
import ../../src/day
import ../../src/passes
import ../../src/people
import ./board_facts { has_several_areas }
import ./pass_parts { AreaOptions }
import ./person_picker { PersonPicker }

pub view FirstSteps() {
  <p class="alert primary">
    <span>
      "To open the site, " <a href="/tools">"list the tools"</a> " that need a pass, and then "
      <a href="/leaders">"record your leaders"</a> "."
    </span>
  </p>
}

pub view DeskButtons(site: Board) {
  var is_giving = false

  if not site.passes.is_empty() or site.leaders.any(leader => leader.is_checked_in) {
    <button on.click={await close_day(site.passes.filter(pass => pass.status != :paused))}>
      "Close the day"
    </button>
  }
  <button class="primary" disabled={site.tools.is_empty()} on.click={@is_giving = true}>
    "Give a pass"
  </button>
  if @is_giving {
    <GivePassDialog site={site} on.close={@is_giving = false}/>
  }
}

fn close_day(take working: List<Pass>) {
  var detail = "Every leader is checked out, and every pass ends."
  if not working.is_empty() {
    detail += " First see that tools are down for {locale.list(working.map(pass => copy pass.holder))}."
  }

  if await dialog.confirm("Close the day?", detail, accept: "Close it", is_destructive: true) {
    // allow(unchecked-edit): This is the copy that the question was worded from.
    await Server.day.close(Seen.of(working.map(pass => pass.number)))
  }
}

view GivePassDialog(site: Board, on.close) {
  live everyone = Server.people.list()

  <dialog.Dialog aria-label="A pass for someone else" on.close={on.close()}>
    <form
      on.submit={
        // allow(unchecked-edit): This form only adds a pass.
        number = await Server.passes.request(form)
        toasts.show("Pass #{number} is on the board.")
        on.close()
      }
    >
      <h2>"A pass for someone else"</h2>
      <PersonPicker label="Volunteer" candidates={@everyone else []}/>
      <label>
        "Tool"
        <select name="tool_id" required>
          <option value="">"Choose a tool"</option>
          for tool in site.tools { <option value={tool.id}>{tool.name}</option> }
        </select>
      </label>
      if has_several_areas(site) {
        <label>"Area" <select name="area_id" required><AreaOptions site={site}/></select></label>
      }
      <p class="muted">
        "If they aren't listed, add them as a walk-in under " <a href="/people">"People"</a> "."
      </p>
      <footer>
        <button type="button" on.click={on.close()}>"Cancel"</button>
        <button class="primary">"Add to the line"</button>
      </footer>
    </form>
  </dialog.Dialog>
}
