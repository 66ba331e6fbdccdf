// Chooses each step, and who takes it.
import random { Rng }
import ../site_model { Job, Model, Step, coordinator }
import ./driver { Driver, cast, is_walk_in }

// `known` has every pass that there has been.
pub fn next_step(driver: Driver, model: Model, known: [site_model.Pass], edit dice: Rng) -> Step {
  gone = known.filter(pass => not model.passes.any(it => it.number == pass.number))
  if dice.below(10) == 0 and not known.is_empty() {
    random_switch(model, known, driver.tool_ids.keys(), edit dice)
  } else if dice.below(20) == 0 and not gone.is_empty() {
    random_late_end(model, gone, edit dice)
  } else if dice.below(5) == 0 {
    random_area_step(driver, model, edit dice)
  } else {
    random_step(model, driver.tool_ids.keys(), edit dice)
  }
}

fn pick<T: Copy>(choices: [T], edit dice: Rng) -> T { copy choices[dice.below(choices.size)] }

fn random_training(tools: [Text], edit dice: Rng) -> site_model.Leader {
  drawn = List.filled_by(3, _ => pick(tools, edit dice))
  site_model.Leader {
    tools: tools.filter(tool => drawn.has(tool)),
    limit: pick([1, 1, 2, 2, 3], edit dice),
  }
}

// Those that can only be covered by moving someone, which a random request seldom asks for.
fn tight_jobs(model: Model, all_jobs: [Job]) -> List<Job> {
  with_room = model.shifts.keys().filter(name => {
    model.passes.count(pass => pass.status == :watched_by(name)) < model.leaders[name].limit
  })

  all_jobs.filter(job => {
    not with_room.any(name => model.may_watch(name, job))
      and model.can_cover(model.jobs_in_use() + [copy job])
  })
}

// Areas are mostly open and in sight of each other, so that there's work to be stopped.
fn random_area_step(driver: Driver, model: Model, edit dice: Rng) -> Step {
  area = pick(model.areas, edit dice)
  others = model.areas.filter(other => other != area)
  closed = model.areas.filter(it => model.closed.has(it))
  leader = pick(model.shifts.keys() + [pick(cast[..5], edit dice)], edit dice)
  post_count = driver.posts.get(leader)?.size else 0
  match dice.below(20) {
    0 if post_count > 1 => :late_move(leader, area)
    0..=7 if post_count > 0 => :move(leader, area)
    8..=9 => :close(area)
    10 => :late_reopen(pick(closed + [copy area], edit dice))
    11..=15 if not closed.is_empty() => :reopen(pick(closed, edit dice))
    _ if not others.is_empty() => :mark_sight(area, pick(others, edit dice), dice.below(3) > 0)
    else => :reopen(area)
  }
}

// `known` has passes that have ended too. Most switches are to something that a leader can watch.
fn random_switch(model: Model, known: [site_model.Pass], tools: [Text], edit dice: Rng) -> Step {
  is_late = model.passes.is_empty() or dice.below(6) == 0
  pass = if is_late { pick(known, edit dice) } else { pick(model.passes, edit dice) }
  all_jobs = tools.flat_map(tool => model.areas.map(area => Job { tool, area }))
  watched = all_jobs.filter(job => model.shifts.keys().any(name => model.may_watch(name, job)))
  :switch(pass, pick(watched + [pass.job(), pick(all_jobs, edit dice)], edit dice))
}

// Most are for a pass that was switched, whatever has become of its holder since.
fn random_late_end(model: Model, gone: [site_model.Pass], edit dice: Rng) -> Step {
  switched = gone.filter(pass => model.switched_to.has(pass.number))
  living = switched.filter(pass => model.lives_on(pass.number))
  kinds = [gone.map(pass => copy pass), switched, living].filter(kind => not kind.is_empty())
  :late_end(pick(pick(kinds, edit dice), edit dice))
}

fn random_step(model: Model, tools: [Text], edit dice: Rng) -> Step {
  leader = pick(cast[..5], edit dice)
  watchers = model.passes.filter_map(pass => if pass.status is :watched_by(name) {
    some(copy name)
  } else {
    none
  })

  busy_leader = pick(watchers + [copy leader], edit dice)
  stopped = model.passes.filter(pass => pass.status is :must_stop)
  all_jobs = tools.flat_map(tool => model.areas.map(area => Job { tool, area }))
  (tight, job) = (tight_jobs(model, all_jobs), pick(all_jobs, edit dice))
  alarmed = model.alarms.keys().filter(name => not is_walk_in(name))
  match dice.below(100) {
    0..=29 if not model.leaders.has(leader) => :train(leader, random_training(tools, edit dice))
    0..=4 if model.have_checked_out.has(leader) => :late_check_in(leader, job.area)
    0..=29 => :check_in(leader, job.area)
    30..=35 => :check_out(busy_leader)
    36..=41 => :train(busy_leader, random_training(tools, edit dice))
    42..=45 if model.leaders.has(busy_leader) => :remove_leader(busy_leader)
    46..=49 => :remove_person(busy_leader)
    50..=51 => :remove_person(pick(cast, edit dice))
    52..=57 if not model.passes.is_empty() => :end(pick(model.passes, edit dice))
    58..=59 if not model.passes.is_empty() => :confirm(pick(model.passes, edit dice))
    60..=65 if not stopped.is_empty() => :confirm(pick(stopped, edit dice))
    66..=69 => :let_hours_pass(1 + dice.below(8))
    70 => :close_day
    71..=72 => :request(leader, job)
    73..=76 if not stopped.is_empty() => {
      pass = pick(stopped, edit dice)
      :confirm(site_model.Pass { ..pass, stop_count: dice.below(pass.stop_count) })
    }
    77..=86 if not tight.is_empty() => :request(pick(cast[5..], edit dice), pick(tight, edit dice))
    87..=88 if not alarmed.is_empty() => {
      name = pick(alarmed, edit dice)
      :dismiss(name, model.alarms[name])
    }
    else => :request(pick(cast[5..], edit dice), job)
  }
}

// It's usually someone who has a reason to take the step, and now and then just anyone.
pub fn random_actor(step: Step, edit dice: Rng) -> Text {
  if step is :dismiss(name, _) { return name }
  concerned: List<Text> = match step {
    :check_in(name, _) | :late_check_in(name, _) | :check_out(name) => [name, name, name]
    :move(name, _) | :late_move(name, _) | :request(name, _) => [name, name, name]
    :close(_) => List.filled_by(3, _ => pick(cast[..5], edit dice))
    :end(pass) if pass.status is :watched_by(name) => [pass.holder, name, name]
    :switch(pass, _) => [pass.holder, pass.holder, pass.holder, pick(cast[..5], edit dice)]
    :end(pass) | :late_end(pass) | :confirm(pass) => [
      pass.holder,
      pass.holder,
      pick(cast[..5], edit dice),
    ]
    else => [coordinator, coordinator, coordinator]
  }

  actor = pick(concerned + [coordinator, pick(cast, edit dice)], edit dice)
  if is_walk_in(actor) { coordinator } else { actor }
}
