// Checking a leader in or moving them, after showing what each area would do to everyone else.
import widgets/dialog
import ../../src/board { Board, Leader }
import ../../src/forecast { Forecast }
import ../../src/shifts
import ./board_facts { has_several_areas }
import ./handovers { Handovers }

// This is "Check in" for a leader who is away, and "Move" for one who has somewhere to move to.
pub view CheckInOrMoveButton(site: Board, leader: Leader, ...button) {
  var is_asking = false
  live has_choice = has_several_areas(site)

  if @has_choice or not leader.is_checked_in {
    <button
      on.click={
        if @has_choice {
          @is_asking = true
        } else {
          await Server.shifts.check_in(leader.id, leader.last_check_out)
        }
      }
      ...
    >
      {if leader.is_checked_in { "Move" } else { "Check in" }}
    </button>
  }
  if @is_asking {
    <AreaDialog site={site} leader={leader} on.close={@is_asking = false}/>
  }
}

view AreaDialog(site: Board, leader: Leader, on.close) {
  var chosen_id = ""
  live preview = Server.shifts.preview_areas(leader.id)
  live forecasts = @preview.map(all => Map.of(all, it => (copy it.area_id, copy it.forecast)))
  live choices = site.areas.filter(area => leader.post?.area_id != area.id)
  live chosen = @choices.first_where(area => area.id == @chosen_id)
  live forecast = @forecasts?.get(try @chosen?.id)
  live verb = if leader.is_checked_in { "Move to" } else { "Check in at" }

  fn save() {
    match leader.post {
      some(from) => await Server.shifts.move(leader.id, from, @chosen_id)
      none => await Server.shifts.check_in(leader.id, leader.last_check_out, @chosen_id)
    }

    await on.close()
  }

  <dialog.Dialog aria-label="Choose an area" on.close={on.close()}>
    <form on.submit={await save()}>
      <h2>
        if leader.is_me { "Where will you stand?" } else { "Where will {leader.name} stand?" }
      </h2>
      <div class="area-choices" role="group" aria-label="Areas">
        for area in @choices {
          <button
            type="button"
            class="plain"
            aria-pressed={area.id == @chosen_id}
            on.click={@chosen_id = area.id}
          >
            <strong>{area.name}</strong>
            if area.is_closed { <span class="badge danger">"Closed"</span> }
            if @forecasts?.get(area.id) is some(found) { <Counts forecast={found}/> }
          </button>
        }
      </div>
      if leader.is_checked_in and @forecast is some(forecast) {
        <Handovers handovers={forecast.handovers}/>
      }
      <footer>
        <button type="button" on.click={on.close()}>"Cancel"</button>
        <button class="primary" disabled={@forecast is none}>
          "{@verb} {@chosen?.name else "…"}"
        </button>
      </footer>
    </form>
  </dialog.Dialog>
}

view Counts(forecast: Forecast) {
  live stop_count = forecast.handovers.count(handover => handover.next_leader is none)

  <small>
    <span class.success={forecast.start_count > 0}>"{forecast.start_count} would start"</span>
    ", "
    <span class.danger={@stop_count > 0}>"{@stop_count} would stop"</span>
  </small>
}
