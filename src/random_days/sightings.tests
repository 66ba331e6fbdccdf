// What has to happen on each day, since one on which any of these never did would show little.
import ../site_model { Model, Step }

pub type Sighting =
  | stop_by_check_out
  | stop_by_new_training
  | stop_by_removed_leader
  | stop_by_removed_person
  | stop_by_time_limit
  | pass_ended_by_time_limit
  | move_to_make_room
  | tool_down
  | late_confirmation
  | late_check_in
  | day_closed
  | stop_by_closing
  | late_move
  | late_reopening
  | switch_made
  | late_switch
  | late_end_after_one_switch
  | late_end_after_more_switches
  | late_end_after_new_request
  | switch_under_tools_down
  | stop_by_move
  | handover_by_move
  | stop_by_reopening
  | stop_by_lost_sight
  | stop_by_gained_sight

const only_with_several_areas: List<Sighting> = [
  :stop_by_move, :handover_by_move, :stop_by_reopening, :stop_by_lost_sight, :stop_by_gained_sight,
]

pub fn all_possible(model: Model) -> Set<Sighting> {
  Set.of(Sighting.all.filter(it => model.areas.size > 1 or not only_with_several_areas.has(it)))
}

pub table sighting(step: Step, event: Str) -> Sighting? {
  :check_out(_)            | "Told to stop" => :stop_by_check_out
  :train(_, _)             | "Told to stop" => :stop_by_new_training
  :remove_leader(_)        | "Told to stop" => :stop_by_removed_leader
  :remove_person(_)        | "Told to stop" => :stop_by_removed_person
  :let_hours_pass(_)       | "Told to stop" => :stop_by_time_limit
  :let_hours_pass(_)       | "Pass ended"   => :pass_ended_by_time_limit
  :request(_, _)           | "Moved"        => :move_to_make_room
  :switch(_, _)            | "Switched"     => :switch_made
  :confirm(_)              | "Tool down"    => :tool_down
  :close_day               | "Pass ended"   => :day_closed
  :close(_)                | "Told to stop" => :stop_by_closing
  :move(_, _)              | "Told to stop" => :stop_by_move
  :move(_, _)              | "Moved"        => :handover_by_move
  :reopen(_)               | "Told to stop" => :stop_by_reopening
  :mark_sight(_, _, false) | "Told to stop" => :stop_by_lost_sight
  :mark_sight(_, _, true)  | "Told to stop" => :stop_by_gained_sight
  _                        | _              => none
}

// These change nothing, so they leave nothing in the log.
pub fn late_arrival(model: Model, step: Step) -> Sighting? {
  match step {
    :confirm(pass) if model.has_stopped_since(pass) and pass.stop_count > 0 => :late_confirmation
    :late_check_in(name, area)
      if model.allows(name, :check_in(name, area)) and not model.shifts.has(name) => :late_check_in
    :switch(pass, _) if not model.passes.any(it => it.number == pass.number) => :late_switch
    :switch(pass, _) if model.passes.has(pass) and pass.status is :must_stop =>
      :switch_under_tools_down
    :late_end(pass) if model.switched_to.get(pass.number) is some(next) => {
      if model.passes.any(it => it.number == next) { return :late_end_after_one_switch }
      if model.lives_on(next) { return :late_end_after_more_switches }
      if model.passes.any(it => it.holder == pass.holder) {
        :late_end_after_new_request
      } else {
        none
      }
    }
    :late_move(name, _) if model.shifts.has(name) => :late_move
    :late_reopen(area) if model.closed.has(area) => :late_reopening
    else => none
  }
}
