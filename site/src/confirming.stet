// Confirming that a tool is down. When a name leaves Tools down, another's button may take the
// place of its own, and nobody can tell a slip there from a quick second confirmation.
import page { Rect }
import ../../src/board { Pass }
import ../../src/passes

// Where a pass's button is on the screen.
fn spot_of(number: Int) -> Rect? { page.rect("#confirm-{number}") }

// Each is a pass's number and where its button was, oldest first.
var vacated = List<(Int, Rect)>()

action vacate(number: Int) {
  overlap if running

  spot = spot_of(number) else return
  @vacated.push((number, spot))
  await sleep(2s)
  _ = @vacated.remove(0)
}

// A view's tasks run just before it's drawn, so this finds each button where it was last seen.
pub helper watch_for_leavers(listed: List<Int>) {
  var last_listed = List<Int>()

  task compare {
    restart on listed

    for number in @last_listed.filter(it => not listed.has(it)) { vacate(number) }
    @last_listed = listed
  }
}

fn is_in_anothers_spot(number: Int) -> Bool {
  here = spot_of(number) else return false
  @vacated.any(((owner, spot)) => owner != number and spot.overlaps(here))
}

pub view ConfirmButton(pass: Pass) {
  var was_ignored = false

  // Unless they're allowed, Stet drops the quickest second presses without a word.
  <button
    id="confirm-{pass.number}"
    data-allow-double-press=""
    aria-label="{pass.holder}'s tool is down"
    on.click={
      @was_ignored = is_in_anothers_spot(pass.number)
      if not @was_ignored {
        await Server.passes.confirm_tool_down(pass.number, pass.last_stopped)
      }
    }
  >
    "Tool is down"
  </button>
  if @was_ignored {
    <p class="ignored-press" role="alert">
      "That press didn't count. Check this tool, and press again."
    </p>
  }
}
