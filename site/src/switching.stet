// Switching a pass to another tool or area, after showing each tool's outlook.
import widgets/dialog
import ../../src/board { Board, Pass }
import ../../src/passes
import ./pass_parts { placed }
import ./tool_choices { ToolChoices }

// The number of the pass that's being switched. A reshuffle may take its button elsewhere on the
// board, so the dialog is drawn apart from that.
var open_number: Int? = none

pub view SwitchButton(pass: Pass, ...button) {
  if pass.may_switch {
    <button on.click={@open_number = pass.number} ...>"Switch"</button>
  }
}

// For a row of the board. The viewer's own pass has its button on their ticket.
pub view SwitchOtherButton(pass: Pass) {
  if not pass.is_mine {
    <SwitchButton pass={pass} class="small" aria-label="Switch {pass.holder}'s pass"/>
  }
}

// Draw this once. It closes if the pass ends, is switched, or has to stop.
pub view SwitchDialog(site: Board) {
  live pass = site.passes.first_where(it => @open_number == it.number and it.may_switch)

  // These keep it from coming back by itself, on a return to the board or once the tool is down.
  task start_closed { @open_number = none }

  task forget_pass {
    restart on @pass

    if @pass is none { @open_number = none }
  }

  if @pass is some(pass) {
    <Offers key={pass.number} site={site} pass={pass} on.close={@open_number = none}/>
  }
}

view Offers(site: Board, pass: Pass, on.close) {
  live tools = Server.board.preview_switch(pass.number)

  <dialog.Dialog aria-label="Switch tool or area" on.close={on.close()}>
    <div class="stack switching">
      <h2>
        "Switch " if not pass.is_mine { "{pass.holder} " } "from {placed(pass.tool, pass.area)}"
      </h2>
      <p class="muted">
        "The new pass goes to the back of the line."
        if pass.status is :covered(_) and not pass.is_mine {
          " Make sure that they've put the tool down."
        }
      </p>
      <ToolChoices
        site={site}
        tools={@tools else []}
        current={pass}
        on.pick={
          await Server.passes.switch(pass.number, value.tool_id, value.area_id)
          await on.close()
        }
      />
      <footer class="row"><button class="end" on.click={on.close()}>"Cancel"</button></footer>
    </div>
  </dialog.Dialog>
}
