// Closing an area from the board, and reopening it.
import icons { Icon }
import widgets/dialog
import ../../src/board { Area, Board }
import ../../src/closures
import ./handovers { Handovers }

pub view ClosedAreas(site: Board) {
  for area in site.areas if area.is_closed {
    <ClosedArea area={area} may_reopen={site.may_reopen}/>
  }
}

view ClosedArea(area: Area, may_reopen: Bool) {
  var is_asking = false

  <div class="closed-area" role="status">
    <Icon name={icons.ban}/>
    <strong>"{area.name} is closed"</strong>
    if may_reopen {
      <button aria-label="Reopen {area.name}" on.click={@is_asking = true}>"Reopen"</button>
    }
  </div>
  if @is_asking {
    <ReopenDialog area={area} on.close={@is_asking = false}/>
  }
}

view ReopenDialog(area: Area, on.close) {
  live preview = Server.closures.preview_reopening(area.id)

  <dialog.Dialog aria-label="Before reopening" on.close={on.close()}>
    <form on.submit={await Server.closures.reopen(area.id, area.close_count)}>
      <h2>"If {area.name} reopens now"</h2>
      if @preview is some(handovers) { <Handovers handovers={handovers}/> }
      <footer>
        <button type="button" on.click={on.close()}>"Cancel"</button>
        <button class="primary" disabled={@preview is none}>"Reopen now"</button>
      </footer>
    </form>
  </dialog.Dialog>
}

pub view OpenAreas(site: Board) {
  live open = site.areas.filter(area => not area.is_closed)

  if site.may_close and not @open.is_empty() {
    <section class="open-areas">
      <h2>"Close an area"</h2>
      <ul class="list card">
        for area in @open {
          <li>
            <div><strong>{area.name}</strong></div>
            <button class="small" aria-label="Close {area.name}" on.click={await close(area)}>
              "Close"
            </button>
          </li>
        }
      </ul>
    </section>
  }
}

fn close(take area: Area) {
  detail = "Everyone who is working there is told to stop. Only a coordinator can reopen it."
  if await dialog.confirm("Close {area.name}?", detail, accept: "Close now", is_destructive: true) {
    await Server.closures.close(area.id)
  }
}
