// What a change would do to everyone, so that whoever makes it can see that first.
import ./areas
import ./state { State }
import ./supervision

// What would become of someone who is working. With no next leader, they would have to stop.
pub data Handover { key number: Int, holder: Text, tool: Text, area: Text?, next_leader: Text? }

pub data Forecast { start_count: Int = 0, handovers: List<Handover> = [] }

// `trial` is a copy of the site that has had the change, but not its reshuffle.
pub fn of(trial: State) -> Forecast {
  var found = Forecast {}
  next_ids = supervision.plan(trial)
  for place, (number, pass) in trial.passes.all().to_list() {
    next_id = next_ids[place]
    match pass.status {
      :covered(current_id) if next_id != current_id => found.handovers.push(Handover {
        number,
        holder: trial.name_of(pass.holder_id),
        tool: trial.tool_name(pass.tool_id),
        area: areas.label(trial, pass.area_id),
        next_leader: next_id.map(leader_id => trial.name_of(leader_id)),
      })
      :must_stop | :paused if next_id is not none => found.start_count += 1
      else => {}
    }
  }

  found
}
