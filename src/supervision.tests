// Plays random days through the server, and compares it with site_model.tests after every step.
import calls { Edit, Seen }
import random { Rng }
import server/scenarios { TestClient, move_clock, wait }
import ./account { signed_in }
import ./board { Board }
import ./day
import ./forecast { Handover }
import ./helpers { volunteer }
import ./leaders { Training }
import ./main { play }
import ./passes
import ./people { invited }
import ./shifts
import ./site_log
import ./site_model { Line, Model, Status, Step, coordinator }
import ./tools

// Any of these may hold a pass, and the first five may be made leaders.
const cast: List<Text> = [
  "Lena", "Max", "Noor", "Omar", "Walt", "Ann", "Bo", "Cy", "Di", "Ed", "Flo", "Gus", "Wanda",
  "Wes", "Will", "Wyn",
]

fn is_walk_in(name: Str) -> Bool { name.starts_with("W") }

// ## The server's side

// People and tools are by name.
data Site {
  clients: Map<Text, TestClient>,
  ids: Map<Text, Text> = Map(),
  tool_ids: Map<Text, Text>,
  check_outs: Map<Text, List<Moment?>> = Map(),  // Each `last_check_out` that the board has shown.
  stop_times: Map<(Int, Int), Moment?> = Map(),  // By a pass's number and its count of stops.
}

fn open_site() -> Site {
  (desk, _) = invited(coordinator, :coordinator)
  desk.send(Server.tools.add_usual())
  tool_ids = Map.of(desk.send(Server.tools.list()), tool => (Text(tool.details.name), copy tool.id))
  var site = Site { clients: Map(), tool_ids }
  site.clients[coordinator] = desk
  for name in cast { site.admit(name) }

  site
}

fn Site.desk(self) -> TestClient { @clients[coordinator] }

// Adds someone, or brings them back after they've been removed or disabled.
fn Site.admit(edit self, name: Str) {
  if is_walk_in(name) {
    @ids[name] = @desk().send(Server.people.add_walk_in(name))
  } else if @ids.get(name) is some(id) {
    @desk().send(Server.people.set_disabled(id, false))
    @clients[name] = signed_in(name)
  } else {
    worker = volunteer(name)
    @ids[name] = worker.id
    @clients[name] = worker.client
  }
}

fn Site.send(self, actor: Str, step: Step) {
  client = @clients[actor]
  match step {
    :check_in(name) | :late_check_in(name) => {
      shown = (@check_outs.get(name) else [none]).reversed()
      age = if step is :late_check_in(_) { 1 } else { 0 }
      client.send(Server.shifts.check_in(@ids[name], shown[age]))
    }
    :check_out(name) => client.send(Server.shifts.check_out(@ids[name]))
    :request(name, tool) => _ = client.send(Server.passes.request(@ids[name], @tool_ids[tool]))
    :end(pass) => client.send(Server.passes.end(pass.number))
    :confirm(pass) => {
      last_stopped = @stop_times[(pass.number, pass.stop_count)]
      client.send(Server.passes.confirm_tool_down(pass.number, last_stopped))
    }
    :dismiss(_, number) => client.send(Server.passes.dismiss_alarm(number))
    :train(name, leader) => {
      training = Training {
        tool_ids: leader.tools.map(tool => copy @tool_ids[tool]),
        limit: leader.limit,
      }

      match @record_of(name) {
        some(saved) =>
          _ = client.send(Server.leaders.update(saved.id, Edit.of(saved.training, training)))
        none => client.send(Server.leaders.add(training, @ids[name]))
      }
    }
    :remove_leader(name) =>
      client.send(Server.leaders.remove(Seen.of(@record_of(name) else panic("not a leader"))))
    :remove_person(name) if is_walk_in(name) => client.send(Server.people.remove(@ids[name]))
    :remove_person(name) => client.send(Server.people.set_disabled(@ids[name], true))
    :close_day => {
      working = client.send(Server.board.current()).passes.filter(pass => pass.status != :paused)
      client.send(Server.day.close(Seen.of(working.map(pass => pass.number))))
    }
    :let_hours_pass(hours) => {
      move_clock(1h * hours)
      wait(3s)
    }
  }
}

// Returns false if the server refuses the step. An error of its own, as from a broken rule, fails
// the test.
fn Site.accepts(self, actor: Str, step: Step) -> Bool {
  @send(actor, step) catch refusal {
    expect refusal.kind is :forbidden | :invalid
    return false
  }

  true
}

// Keeps what a later call brings back, so that one can be sent as if it had been held up.
fn Site.note_times(edit self, model: Model, shown: Board) {
  for place, pass in model.passes {
    @stop_times[(pass.number, pass.stop_count)] = shown.passes[place].last_stopped
  }

  for leader in shown.leaders {
    edit times = @check_outs.get_or_insert(leader.name, [none])
    if times[times.size - 1] != leader.last_check_out { times.push(leader.last_check_out) }
  }
}

fn Site.record_of(self, name: Str) -> leaders.Leader? {
  copy try @desk().send(Server.leaders.list()).first_where(leader => leader.name == name)
}

fn status_on(shown: Board, pass: board.Pass) -> Status {
  match pass.status {
    :covered(id) =>
      :watched_by(shown.leaders.first_where(leader => leader.id == id)?.name else "nobody")
    :must_stop => :must_stop
    :paused => :paused
  }
}

fn watcher_on(shown: Board, number: Int) -> Text? {
  pass = try shown.passes.first_where(it => it.number == number)
  if status_on(shown, pass) is :watched_by(name) { some(name) } else { none }
}

// ## Choosing steps

fn pick<T: Copy>(choices: [T], edit dice: Rng) -> T { copy choices[dice.below(choices.size)] }

fn random_training(tools: [Text], edit dice: Rng) -> site_model.Leader {
  drawn = List.filled_by(3, _ => pick(tools, edit dice))
  site_model.Leader {
    tools: tools.filter(tool => drawn.has(tool)),
    limit: pick([1, 1, 2, 2, 3], edit dice),
  }
}

// Those that can only be covered by moving someone, which a random request seldom asks for.
fn tight_tools(model: Model, tools: [Text]) -> List<Text> {
  in_use = model.passes.filter(pass => pass.status is :watched_by(_)).map(pass => copy pass.tool)
  with_room = model.shifts.keys().filter(name => {
    model.passes.count(pass => pass.status == :watched_by(name)) < model.leaders[name].limit
  })

  tools.filter(tool => {
    not with_room.any(name => model.leaders[name].tools.has(tool))
      and model.can_cover(in_use + [copy tool])
  })
}

fn random_step(model: Model, tools: [Text], edit dice: Rng) -> Step {
  leader = pick(cast[..5], edit dice)
  watchers = model.passes.filter_map(pass => if pass.status is :watched_by(name) {
    some(copy name)
  } else {
    none
  })

  busy_leader = pick(watchers + [copy leader], edit dice)
  stopped = model.passes.filter(pass => pass.status is :must_stop)
  tight = tight_tools(model, tools)
  alarmed = model.alarms.keys().filter(name => not is_walk_in(name))
  match dice.below(100) {
    0..=29 if not model.leaders.has(leader) => :train(leader, random_training(tools, edit dice))
    0..=4 if model.have_checked_out.has(leader) => :late_check_in(leader)
    0..=29 => :check_in(leader)
    30..=35 => :check_out(busy_leader)
    36..=41 => :train(busy_leader, random_training(tools, edit dice))
    42..=45 if model.leaders.has(busy_leader) => :remove_leader(busy_leader)
    46..=49 => :remove_person(busy_leader)
    50..=51 => :remove_person(pick(cast, edit dice))
    52..=57 if not model.passes.is_empty() => :end(pick(model.passes, edit dice))
    58..=59 if not model.passes.is_empty() => :confirm(pick(model.passes, edit dice))
    60..=65 if not stopped.is_empty() => :confirm(pick(stopped, edit dice))
    66..=69 => :let_hours_pass(1 + dice.below(8))
    70 => :close_day
    71..=72 => :request(leader, pick(tools, edit dice))
    73..=76 if not stopped.is_empty() => {
      pass = pick(stopped, edit dice)
      :confirm(site_model.Pass { ..pass, stop_count: dice.below(pass.stop_count) })
    }
    77..=86 if not tight.is_empty() => :request(pick(cast[5..], edit dice), pick(tight, edit dice))
    87..=88 if not alarmed.is_empty() => {
      name = pick(alarmed, edit dice)
      :dismiss(name, model.alarms[name])
    }
    else => :request(pick(cast[5..], edit dice), pick(tools, edit dice))
  }
}

// It's usually someone who has a reason to take the step, and now and then just anyone.
fn random_actor(step: Step, edit dice: Rng) -> Text {
  if step is :dismiss(name, _) { return name }
  concerned: List<Text> = match step {
    :check_in(name) | :late_check_in(name) | :check_out(name) | :request(name, _) => [
      name,
      name,
      name,
    ]
    :end(pass) if pass.status is :watched_by(name) => [pass.holder, name, name]
    :end(pass) | :confirm(pass) => [pass.holder, pass.holder, pick(cast[..5], edit dice)]
    else => [coordinator, coordinator, coordinator]
  }

  actor = pick(concerned + [coordinator, pick(cast, edit dice)], edit dice)
  if is_walk_in(actor) { coordinator } else { actor }
}

// ## Comparing

fn expect_same(model: Model, shown: Board) {
  expect shown.passes.map(
    pass => (pass.number, copy pass.holder, copy pass.tool, status_on(shown, pass))
  ) == model.passes.map(pass => (pass.number, copy pass.holder, copy pass.tool, copy pass.status))
  expect shown.leaders.size == model.leaders.size
  for leader in shown.leaders {
    expect model.leaders.get(leader.name)
      == site_model.Leader { tools: leader.tools, limit: leader.limit }
    expect leader.is_checked_in == model.shifts.has(leader.name)
  }

  in_use = model.passes.filter(pass => pass.status is :watched_by(_)).map(pass => copy pass.tool)
  for tool in shown.tools {
    expect (tool.by_area[0].outlook is :has_room) == model.can_cover(in_use + [copy tool.name])
  }
}

// To save time, this only asks those who had an alarm, or whose pass has changed.
fn expect_same_alarms(site: Site, before: Model, model: Model) {
  changed = before.passes.filter(pass => not model.passes.has(pass)).map(pass => copy pass.holder)
  for name in before.alarms.keys() + changed {
    client = site.clients.get(name) else continue
    expect client.send(Server.account.me()).ended_pass == model.alarms.get(name)
  }
}

// Those who have been stopped or moved, as a check-out's preview would list them.
fn handovers(before: Model, after: Model) -> List<Handover> {
  before.passes.filter_map(was => {
    now = try after.passes.first_where(pass => pass.number == was.number)
    if was.status is not :watched_by(_) or was.status == now.status { return none }
    next_leader = if now.status is :watched_by(name) { some(copy name) } else { none }
    some(Handover { number: now.number, holder: now.holder, tool: now.tool, area: none, next_leader })
  })
}

// Returns what the step added to the log.
fn take_step(edit site: Site, edit model: Model, actor: Str, step: Step) -> List<Line> {
  wait(1s)  // So that the log's times tell one step from the next.
  (before, start) = (copy model, Clock.now() - 500ms)
  is_allowed = model.allows(actor, step)
  var foretold = List<Handover>()
  if is_allowed and step is :check_out(name) {
    foretold = site.clients[actor].send(Server.shifts.preview_check_out(site.ids[name]))
  }

  expect site.accepts(actor, step) == is_allowed
  if is_allowed { model.apply(actor, step) }
  if is_allowed and step is :remove_person(name) { site.admit(name) }

  shown = site.clients[actor].send(Server.board.current())
  model.reshuffle_as(model.passes.map(pass => watcher_on(shown, pass.number)))
  reshuffled = copy model
  model.end_forgotten_passes()  // If hours have passed, some stops are already old.
  expect_same(model, shown)
  expect_same_alarms(site, before, model)
  site.note_times(model, shown)
  if step is :check_out(_) { expect handovers(before, model) == foretold }
  if step is :request(_, _) | :end(_) | :confirm(_) | :check_in(_) {
    expect handovers(before, model).all(handover => handover.next_leader is not none)
  }

  entries = site.desk().send(Server.site_log.for_day(start, start + 24h)).entries
  lines = entries.map(it => Line { person: it.person, event: it.event, detail: it.detail })
  expect lines.sorted() == (reshuffled.log_since(before) + model.log_since(reshuffled)).sorted()
  cause = if step is :let_hours_pass(_) { "Time limit" } else { actor }
  expect entries.all(entry => entry.caused_by == cause)
  lines
}

// A day on which any of these never happened would show little.
type Sighting =
  | stop_by_check_out
  | stop_by_new_training
  | stop_by_removed_leader
  | stop_by_removed_person
  | stop_by_time_limit
  | pass_ended_by_time_limit
  | move_to_make_room
  | tool_down
  | late_confirmation
  | late_check_in
  | day_closed

table sighting(step: Step, event: Str) -> Sighting? {
  :check_out(_)      | "Told to stop" => :stop_by_check_out
  :train(_, _)       | "Told to stop" => :stop_by_new_training
  :remove_leader(_)  | "Told to stop" => :stop_by_removed_leader
  :remove_person(_)  | "Told to stop" => :stop_by_removed_person
  :let_hours_pass(_) | "Told to stop" => :stop_by_time_limit
  :let_hours_pass(_) | "Pass ended"   => :pass_ended_by_time_limit
  :request(_, _)     | "Moved"        => :move_to_make_room
  :confirm(_)        | "Tool down"    => :tool_down
  :close_day         | "Pass ended"   => :day_closed
  _                  | _              => none
}

// These are refused, so they leave nothing in the log.
fn late_arrival(model: Model, step: Step) -> Sighting? {
  match step {
    :confirm(pass) if model.has_stopped_since(pass) and pass.stop_count > 0 => :late_confirmation
    :late_check_in(name) if model.allows(name, :check_in(name)) and not model.shifts.has(name) =>
      :late_check_in
    else => none
  }
}

test "all day the board and the log agree with the model" with scenarios {
  set_time_limit(5m)
  seed: u64 = each(1, 2, 3, 4)
  play(() => {
    var dice = random.new(seed), site = open_site(), model = Model {}
    var unseen = Set.of(Sighting.all)
    for count in 0..2000 {
      if count >= 400 and unseen.size == 0 { break }
      step = random_step(model, site.tool_ids.keys(), edit dice)
      if late_arrival(model, step) is some(seen) { _ = unseen.swap_remove(seen) }
      for line in take_step(edit site, edit model, random_actor(step, edit dice), step) {
        if sighting(step, line.event) is some(seen) { _ = unseen.swap_remove(seen) }
      }
    }

    expect unseen == Set<Sighting>()
  })
}
