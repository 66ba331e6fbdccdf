// Checking a leader out, after showing what that would do to everyone else.
import widgets/dialog
import ../../src/board { Leader }
import ../../src/forecast { Handover }
import ../../src/shifts
import ./pass_parts { placed }

pub view CheckOutButton(leader: Leader, ...button) {
  var is_asking = false

  <button on.click={@is_asking = true} ...>"Check out"</button>
  if @is_asking {
    <CheckOutDialog leader={leader} on.close={@is_asking = false}/>
  }
}

view CheckOutDialog(leader: Leader, on.close) {
  live preview = Server.shifts.preview_check_out(leader.id)

  <dialog.Dialog aria-label="Before checking out" on.close={on.close()}>
    <form on.submit={await Server.shifts.check_out(leader.id)}>
      <h2>
        if leader.is_me { "If you check out now" } else { "If {leader.name} checks out now" }
      </h2>
      if @preview is some(handovers) { <Handovers handovers={handovers}/> }
      <footer>
        <button type="button" on.click={on.close()}>"Cancel"</button>
        <button class="primary">"Check out now"</button>
      </footer>
    </form>
  </dialog.Dialog>
}

pub view Handovers(handovers: List<Handover>) {
  if handovers.is_empty() { <p>"Nobody has to stop or move."</p> }
  <ul class="list handovers">
    for handover in handovers.sorted_by(it => it.next_leader is not none) {
      <li>
        <div>
          <strong>{handover.holder}</strong><small>{placed(handover.tool, handover.area)}</small>
        </div>
        match handover.next_leader {
          some(name) => <span class="badge primary">"Moves to {name}"</span>
          none => <span class="badge danger">"Has to stop"</span>
        }
      </li>
    }
  </ul>
}
