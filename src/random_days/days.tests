// Plays random days through the server, and compares it with site_model.tests after every step.
import random
import server/scenarios { wait }
import ../areas
import ../board
import ../main { play }
import ../site_model { Line, Model, Step }
import ./comparisons {
  expect_as_foretold, expect_in_order, expect_no_needless_stop, expect_same, expect_same_alarms,
  expect_same_log, expect_same_offers, watcher_on,
}
import ./dice { next_step, random_actor }
import ./driver { Driver }
import ./sightings { Sighting, late_arrival, sighting }

test "all day the board and the log agree with the model" with scenarios {
  set_time_limit(5m)
  seed: u64 = each(1, 2, 3, 4)
  more_areas: List<areas.AreaName> = each([], ["Porch", "Roof"])
  play(() => {
    var dice = random.new(seed), driver = Driver(more_areas)
    var model = Model { areas: driver.area_ids.keys() }
    var unseen = sightings.all_possible(model)
    var known = List<site_model.Pass>()
    for count in 0..3000 {
      if count >= 560 and unseen.size == 0 { break }
      known.extend(model.passes.filter(pass => not known.any(it => it.number == pass.number)))
      step = next_step(driver, model, known, edit dice)
      if late_arrival(model, step) is some(seen) { _ = unseen.swap_remove(seen) }
      for line in take_step(edit driver, edit model, random_actor(step, edit dice), step) {
        if sighting(step, line.event) is some(seen) { _ = unseen.swap_remove(seen) }
      }
    }

    expect unseen == Set<Sighting>()
  })
}

// Returns what the step added to the log.
fn take_step(edit driver: Driver, edit model: Model, actor: Str, step: Step) -> List<Line> {
  wait(1s)  // So that the log's times tell one step from the next.
  (before, start) = (copy model, Clock.now() - 500ms)
  is_allowed = model.allows(actor, step)
  foretold = if is_allowed { driver.preview(actor, step) } else { none }
  if is_allowed and step is :switch(pass, _) {
    offers = driver.clients[actor].send(Server.board.preview_switch(pass.number))
    expect_same_offers(driver, model, pass, offers)
  }

  expect driver.accepts(actor, step) == is_allowed
  if is_allowed { model.apply(actor, step) }
  if is_allowed and step is :remove_person(name) { driver.admit(name) }

  shown = driver.clients[actor].send(Server.board.current())
  model.reshuffle_as(model.passes.map(pass => watcher_on(shown, pass.number)))
  reshuffled = copy model
  model.end_forgotten_passes()  // If hours have passed, some stops are already old.
  expect_same(model, shown)
  expect_same_alarms(edit driver, before, model)
  if driver.last_board is some(earlier) { expect_in_order(earlier, shown) }
  driver.last_board = shown
  driver.note_times(model, shown)
  if foretold is some(forecast) { expect_as_foretold(forecast, step, before, model) }
  expect_no_needless_stop(step, before, model)

  logged = reshuffled.log_since(before, actor) + model.log_since(reshuffled, actor)
  cause = if step is :let_hours_pass(_) { "Time limit" } else { actor }
  expect_same_log(driver, start, logged, cause)
  logged
}
