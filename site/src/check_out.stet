// Checking a leader out, after showing what that would do to everyone else.
import widgets/dialog
import ../../src/board { Leader }
import ../../src/shifts
import ./handovers { Handovers }

pub view CheckOutButton(leader: Leader, ...button) {
  var is_asking = false

  <button on.click={@is_asking = true} ...>"Check out"</button>
  if @is_asking {
    <CheckOutDialog leader={leader} on.close={@is_asking = false}/>
  }
}

view CheckOutDialog(leader: Leader, on.close) {
  live preview = Server.shifts.preview_check_out(leader.id)

  <dialog.Dialog aria-label="Before checking out" on.close={on.close()}>
    <form on.submit={await Server.shifts.check_out(leader.id)}>
      <h2>
        if leader.is_me { "If you check out now" } else { "If {leader.name} checks out now" }
      </h2>
      if @preview is some(handovers) { <Handovers handovers={handovers}/> }
      <footer>
        <button type="button" on.click={on.close()}>"Cancel"</button>
        <button class="primary">"Check out now"</button>
      </footer>
    </form>
  </dialog.Dialog>
}
