// Plays random days through the server, and compares it with site_model.tests after every step.
import calls { Edit, Seen }
import random { Rng }
import server/scenarios { TestClient, move_clock, wait }
import ./account { Me, signed_in }
import ./areas
import ./board { Board }
import ./closures
import ./day
import ./forecast { Forecast, Handover }
import ./helpers { volunteer }
import ./leaders { Training }
import ./main { play }
import ./passes
import ./people { invited }
import ./shifts
import ./sight
import ./site_log
import ./site_model { Line, Model, Status, Step, Job, coordinator }
import ./tools

// Any of these may hold a pass, and the first five may be made leaders.
const cast: List<Text> = [
  "Lena", "Max", "Noor", "Omar", "Walt", "Ann", "Bo", "Cy", "Di", "Ed", "Flo", "Gus", "Wanda",
  "Wes", "Will", "Wyn",
]

fn is_walk_in(name: Str) -> Bool { name.starts_with("W") }

// ## The server's side

// People, tools and areas are by name.
data Site {
  clients: Map<Text, TestClient>,
  ids: Map<Text, Text> = Map(),
  tool_ids: Map<Text, Text>,
  area_ids: Map<Text, Text>,
  posts: Map<Text, List<shifts.Post>> = Map(),   // Each that the board has shown for a leader.
  check_outs: Map<Text, List<Moment?>> = Map(),  // Each `last_check_out` that the board has shown.
  stop_times: Map<(Int, Int), Moment?> = Map(),  // By a pass's number and its count of stops.
  last_board: Board? = none,
  last_news: Map<Text, Me> = Map(),
}

fn open_site(more_areas: [areas.AreaName]) -> Site {
  (desk, _) = invited(coordinator, :coordinator)
  desk.send(Server.tools.add_usual())
  tool_ids = Map.of(desk.send(Server.tools.list()), tool => (Text(tool.details.name), copy tool.id))
  for name in more_areas { _ = desk.send(Server.areas.add(name)) }

  area_ids = Map.of(desk.send(Server.areas.list()), area => (Text(area.name), copy area.id))
  var site = Site { clients: Map(), tool_ids, area_ids }
  site.clients[coordinator] = desk
  for name in cast { site.admit(name) }

  site
}

fn Site.desk(self) -> TestClient { @clients[coordinator] }

// Adds someone, or brings them back after they've been removed or disabled.
fn Site.admit(edit self, name: Str) {
  if is_walk_in(name) {
    @ids[name] = @desk().send(Server.people.add_walk_in(name))
  } else if @ids.get(name) is some(id) {
    @desk().send(Server.people.set_disabled(id, false))
    @clients[name] = signed_in(name)
  } else {
    worker = volunteer(name)
    @ids[name] = worker.id
    @clients[name] = worker.client
  }
}

fn Site.send(self, actor: Str, step: Step) {
  client = @clients[actor]
  match step {
    :check_in(name, area) | :late_check_in(name, area) => {
      shown = (@check_outs.get(name) else [none]).reversed()
      age = if step is :late_check_in(_, _) { 1 } else { 0 }
      client.send(Server.shifts.check_in(@ids[name], shown[age], @area_ids[area]))
    }
    :move(name, area) | :late_move(name, area) => {
      age = if step is :late_move(_, _) { 1 } else { 0 }
      client.send(Server.shifts.move(@ids[name], @posts[name].reversed()[age], @area_ids[area]))
    }
    :close(area) => client.send(Server.closures.close(@area_ids[area]))
    :reopen(area) | :late_reopen(area) => {
      shown = client.send(Server.board.current()).areas.filter(it => it.name == area)[0]
      age = if step is :late_reopen(_) { 1 } else { 0 }
      client.send(Server.closures.reopen(shown.id, shown.close_count - age))
    }
    :mark_sight(one, other, false) =>
      client.send(Server.sight.mark_blocked(@area_ids[one], @area_ids[other]))
    :mark_sight(one, other, true) => {
      lines = @desk().send(Server.sight.list())
      line = lines.filter(it => it.from.name == one and it.to.name == other)[0]
      client.send(Server.sight.mark_clear(line.from.id, line.to.id, line.times_blocked))
    }
    :check_out(name) => client.send(Server.shifts.check_out(@ids[name]))
    :request(name, Job { tool, area }) =>
      _ = client.send(Server.passes.request(@ids[name], @tool_ids[tool], @area_ids[area]))
    :switch(pass, Job { tool, area }) =>
      client.send(Server.passes.switch(pass.number, @tool_ids[tool], @area_ids[area]))
    :end(pass) | :late_end(pass) => client.send(Server.passes.end(pass.number))
    :confirm(pass) => {
      last_stopped = @stop_times[(pass.number, pass.stop_count)]
      client.send(Server.passes.confirm_tool_down(pass.number, last_stopped))
    }
    :dismiss(_, number) => client.send(Server.passes.dismiss_alarm(number))
    :train(name, leader) => {
      training = Training {
        tool_ids: leader.tools.map(tool => copy @tool_ids[tool]),
        limit: leader.limit,
      }

      match @record_of(name) {
        some(saved) =>
          _ = client.send(Server.leaders.update(saved.id, Edit.of(saved.training, training)))
        none => client.send(Server.leaders.add(training, @ids[name]))
      }
    }
    :remove_leader(name) =>
      client.send(Server.leaders.remove(Seen.of(@record_of(name) else panic("not a leader"))))
    :remove_person(name) if is_walk_in(name) => client.send(Server.people.remove(@ids[name]))
    :remove_person(name) => client.send(Server.people.set_disabled(@ids[name], true))
    :close_day => {
      working = client.send(Server.board.current()).passes.filter(pass => pass.status != :paused)
      client.send(Server.day.close(Seen.of(working.map(pass => pass.number))))
    }
    :let_hours_pass(hours) => {
      move_clock(1h * hours)
      wait(3s)
    }
  }
}

// Returns false if the server refuses the step. An error of its own, as from a broken rule, fails
// the test.
fn Site.accepts(self, actor: Str, step: Step) -> Bool {
  @send(actor, step) catch refusal {
    expect refusal.kind is :forbidden | :invalid
    return false
  }

  true
}

// Keeps what a later call brings back, so that one can be sent as if it had been held up.
fn Site.note_times(edit self, model: Model, shown: Board) {
  for place, pass in model.passes {
    @stop_times[(pass.number, pass.stop_count)] = shown.passes[place].last_stopped
  }

  for leader in shown.leaders {
    edit times = @check_outs.get_or_insert(leader.name, [none])
    if times[times.size - 1] != leader.last_check_out { times.push(leader.last_check_out) }
    post = leader.post else continue
    edit posts = @posts.get_or_insert(leader.name, [])
    if posts.last() != post { posts.push(post) }
  }
}

fn Site.record_of(self, name: Str) -> leaders.Leader? {
  copy try @desk().send(Server.leaders.list()).first_where(leader => leader.name == name)
}

fn status_on(shown: Board, pass: board.Pass) -> Status {
  match pass.status {
    :covered(id) =>
      :watched_by(shown.leaders.first_where(leader => leader.id == id)?.name else "nobody")
    :must_stop => :must_stop
    :paused => :paused
  }
}

fn watcher_on(shown: Board, number: Int) -> Text? {
  pass = try shown.passes.first_where(it => it.number == number)
  if status_on(shown, pass) is :watched_by(name) { some(name) } else { none }
}

// ## Choosing steps

fn pick<T: Copy>(choices: [T], edit dice: Rng) -> T { copy choices[dice.below(choices.size)] }

fn random_training(tools: [Text], edit dice: Rng) -> site_model.Leader {
  drawn = List.filled_by(3, _ => pick(tools, edit dice))
  site_model.Leader {
    tools: tools.filter(tool => drawn.has(tool)),
    limit: pick([1, 1, 2, 2, 3], edit dice),
  }
}

// Those that can only be covered by moving someone, which a random request seldom asks for.
fn tight_jobs(model: Model, all_jobs: [Job]) -> List<Job> {
  with_room = model.shifts.keys().filter(name => {
    model.passes.count(pass => pass.status == :watched_by(name)) < model.leaders[name].limit
  })

  all_jobs.filter(job => {
    not with_room.any(name => model.may_watch(name, job))
      and model.can_cover(model.jobs_in_use() + [copy job])
  })
}

// Areas are mostly open and in sight of each other, so that there's work to be stopped.
fn random_area_step(site: Site, model: Model, edit dice: Rng) -> Step {
  area = pick(model.areas, edit dice)
  others = model.areas.filter(other => other != area)
  closed = model.areas.filter(it => model.closed.has(it))
  leader = pick(model.shifts.keys() + [pick(cast[..5], edit dice)], edit dice)
  post_count = site.posts.get(leader)?.size else 0
  match dice.below(20) {
    0 if post_count > 1 => :late_move(leader, area)
    0..=7 if post_count > 0 => :move(leader, area)
    8..=9 => :close(area)
    10 => :late_reopen(pick(closed + [copy area], edit dice))
    11..=15 if not closed.is_empty() => :reopen(pick(closed, edit dice))
    _ if not others.is_empty() => :mark_sight(area, pick(others, edit dice), dice.below(3) > 0)
    else => :reopen(area)
  }
}

// `known` has passes that have ended too. Most switches are to something that a leader can watch.
fn random_switch(model: Model, known: [site_model.Pass], tools: [Text], edit dice: Rng) -> Step {
  is_late = model.passes.is_empty() or dice.below(6) == 0
  pass = if is_late { pick(known, edit dice) } else { pick(model.passes, edit dice) }
  all_jobs = tools.flat_map(tool => model.areas.map(area => Job { tool, area }))
  watched = all_jobs.filter(job => model.shifts.keys().any(name => model.may_watch(name, job)))
  :switch(pass, pick(watched + [pass.job(), pick(all_jobs, edit dice)], edit dice))
}

// Most are for a pass that was switched, whatever has become of its holder since.
fn random_late_end(model: Model, gone: [site_model.Pass], edit dice: Rng) -> Step {
  switched = gone.filter(pass => model.switched_to.has(pass.number))
  living = switched.filter(pass => model.lives_on(pass.number))
  kinds = [gone.map(pass => copy pass), switched, living].filter(kind => not kind.is_empty())
  :late_end(pick(pick(kinds, edit dice), edit dice))
}

fn random_step(model: Model, tools: [Text], edit dice: Rng) -> Step {
  leader = pick(cast[..5], edit dice)
  watchers = model.passes.filter_map(pass => if pass.status is :watched_by(name) {
    some(copy name)
  } else {
    none
  })

  busy_leader = pick(watchers + [copy leader], edit dice)
  stopped = model.passes.filter(pass => pass.status is :must_stop)
  all_jobs = tools.flat_map(tool => model.areas.map(area => Job { tool, area }))
  (tight, job) = (tight_jobs(model, all_jobs), pick(all_jobs, edit dice))
  alarmed = model.alarms.keys().filter(name => not is_walk_in(name))
  match dice.below(100) {
    0..=29 if not model.leaders.has(leader) => :train(leader, random_training(tools, edit dice))
    0..=4 if model.have_checked_out.has(leader) => :late_check_in(leader, job.area)
    0..=29 => :check_in(leader, job.area)
    30..=35 => :check_out(busy_leader)
    36..=41 => :train(busy_leader, random_training(tools, edit dice))
    42..=45 if model.leaders.has(busy_leader) => :remove_leader(busy_leader)
    46..=49 => :remove_person(busy_leader)
    50..=51 => :remove_person(pick(cast, edit dice))
    52..=57 if not model.passes.is_empty() => :end(pick(model.passes, edit dice))
    58..=59 if not model.passes.is_empty() => :confirm(pick(model.passes, edit dice))
    60..=65 if not stopped.is_empty() => :confirm(pick(stopped, edit dice))
    66..=69 => :let_hours_pass(1 + dice.below(8))
    70 => :close_day
    71..=72 => :request(leader, job)
    73..=76 if not stopped.is_empty() => {
      pass = pick(stopped, edit dice)
      :confirm(site_model.Pass { ..pass, stop_count: dice.below(pass.stop_count) })
    }
    77..=86 if not tight.is_empty() => :request(pick(cast[5..], edit dice), pick(tight, edit dice))
    87..=88 if not alarmed.is_empty() => {
      name = pick(alarmed, edit dice)
      :dismiss(name, model.alarms[name])
    }
    else => :request(pick(cast[5..], edit dice), job)
  }
}

// It's usually someone who has a reason to take the step, and now and then just anyone.
fn random_actor(step: Step, edit dice: Rng) -> Text {
  if step is :dismiss(name, _) { return name }
  concerned: List<Text> = match step {
    :check_in(name, _) | :late_check_in(name, _) | :check_out(name) => [name, name, name]
    :move(name, _) | :late_move(name, _) | :request(name, _) => [name, name, name]
    :close(_) => List.filled_by(3, _ => pick(cast[..5], edit dice))
    :end(pass) if pass.status is :watched_by(name) => [pass.holder, name, name]
    :switch(pass, _) => [pass.holder, pass.holder, pass.holder, pick(cast[..5], edit dice)]
    :end(pass) | :late_end(pass) | :confirm(pass) => [
      pass.holder,
      pass.holder,
      pick(cast[..5], edit dice),
    ]
    else => [coordinator, coordinator, coordinator]
  }

  actor = pick(concerned + [coordinator, pick(cast, edit dice)], edit dice)
  if is_walk_in(actor) { coordinator } else { actor }
}

// ## Comparing

fn expect_same(model: Model, shown: Board) {
  area_names = Map.of(shown.areas, area => (copy area.id, copy area.name))
  expect shown.areas.all(area => area.is_closed == model.closed.has(area.name))
  expect shown.passes.map(pass => copy area_names[pass.area_id])
    == model.passes.map(pass => copy pass.area)
  expect shown.passes.map(
    pass => (pass.number, copy pass.holder, copy pass.tool, status_on(shown, pass))
  ) == model.passes.map(pass => (pass.number, copy pass.holder, copy pass.tool, copy pass.status))
  expect shown.leaders.size == model.leaders.size
  for leader in shown.leaders {
    expect model.leaders.get(leader.name)
      == site_model.Leader { tools: leader.tools, limit: leader.limit }
    expect leader.is_checked_in == model.shifts.has(leader.name)
    if leader.post is some(post) { expect area_names[post.area_id] == model.stands[leader.name] }
  }

  for tool in shown.tools {
    expect tool.by_area.size == model.areas.size
    for here in tool.by_area {
      job = Job { tool: tool.name, area: area_names[here.area_id] }
      expect here.outlook == outlook(model, job)
      expect here.waiting
        == model.passes.count(pass => pass.job() == job and pass.status is not :watched_by(_))
    }
  }
}

fn outlook(model: Model, job: Job) -> board.Outlook {
  if model.closed.has(job.area) { return :area_closed }
  if not model.shifts.keys().any(name => model.may_watch(name, job)) { return :no_leader }
  if model.can_cover(model.jobs_in_use() + [copy job]) { :has_room } else { :leaders_full }
}

// Tries every switch that the pass could make, on the model.
fn expect_same_offers(site: Site, model: Model, pass: site_model.Pass, offers: [board.Tool]) {
  expect offers.size == site.tool_ids.size
  for tool in offers {
    expect tool.by_area.size == model.areas.size
    for area in model.areas {
      here = tool.by_area.filter(it => it.area_id == site.area_ids[area])[0]
      job = Job { tool: tool.name, area }
      var switched = copy model
      switched.apply(pass.holder, :switch(pass, job))
      covered = switched.would_cover()
      var is_working = false, others_waiting = 0
      for place, it in switched.passes {
        if it.holder == pass.holder {
          is_working = covered[place]
        } else if it.job() == job and not covered[place] {
          others_waiting += 1
        }
      }

      expect (here.outlook is :has_room) == is_working
      if outlook(model, job) is :area_closed | :no_leader {
        expect here.outlook == outlook(model, job)
      } else {
        expect here.outlook is :has_room | :leaders_full
      }

      if job != pass.job() { expect here.waiting == others_waiting }
    }
  }
}

// To save time, this only asks those who had an alarm, or whose pass has changed.
fn expect_same_alarms(edit site: Site, before: Model, model: Model) {
  changed = before.passes.filter(pass => not model.passes.has(pass)).map(pass => copy pass.holder)
  for name in before.alarms.keys() + changed {
    client = site.clients.get(name) else continue
    me = client.send(Server.account.me())
    expect me.ended_pass == model.alarms.get(name)
    if site.last_news.get(name) is some(last) { expect me == last or me.revision > last.revision }
    site.last_news[name] = me
  }
}

// A page goes by the revision to tell which of two boards is newer.
fn expect_in_order(earlier: Board, later: Board) {
  expect later.revision >= earlier.revision
  if later.revision == earlier.revision {
    expect later.passes.map(pass => (pass.number, copy pass.status))
      == earlier.passes.map(pass => (pass.number, copy pass.status))
  }
}

// Those who have been stopped or moved, as a preview would list them.
fn handovers(before: Model, after: Model) -> List<Handover> {
  before.passes.filter_map(was => {
    now = try after.passes.first_where(pass => pass.number == was.number)
    if was.status is not :watched_by(_) or was.status == now.status { return none }
    next_leader = if now.status is :watched_by(name) { some(copy name) } else { none }
    area = if after.areas.size > 1 { some(copy now.area) } else { none }
    some(Handover { number: now.number, holder: now.holder, tool: now.tool, area, next_leader })
  })
}

// What whoever takes the step is shown first. Only the choice of an area says how many would start.
fn Site.preview(self, actor: Str, step: Step) -> Forecast? {
  client = @clients[actor]
  match step {
    :check_in(name, area) | :move(name, area) => {
      choices = client.send(Server.shifts.preview_areas(@ids[name]))
      copy choices.filter(choice => choice.area_id == @area_ids[area])[0].forecast
    }
    :check_out(name) => Forecast {
      handovers: client.send(Server.shifts.preview_check_out(@ids[name])),
    }
    :reopen(area) => Forecast {
      handovers: client.send(Server.closures.preview_reopening(@area_ids[area])),
    }
    else => none
  }
}

fn start_count(before: Model, after: Model) -> Int {
  before.passes.count(was => {
    was.status is not :watched_by(_)
      and after.passes.any(now => now.number == was.number and now.status is :watched_by(_))
  })
}

// Returns what the step added to the log.
fn take_step(edit site: Site, edit model: Model, actor: Str, step: Step) -> List<Line> {
  wait(1s)  // So that the log's times tell one step from the next.
  (before, start) = (copy model, Clock.now() - 500ms)
  is_allowed = model.allows(actor, step)
  foretold = if is_allowed { site.preview(actor, step) } else { none }
  if is_allowed and step is :switch(pass, _) {
    offers = site.clients[actor].send(Server.board.preview_switch(pass.number))
    expect_same_offers(site, model, pass, offers)
  }

  expect site.accepts(actor, step) == is_allowed
  if is_allowed { model.apply(actor, step) }
  if is_allowed and step is :remove_person(name) { site.admit(name) }

  shown = site.clients[actor].send(Server.board.current())
  model.reshuffle_as(model.passes.map(pass => watcher_on(shown, pass.number)))
  reshuffled = copy model
  model.end_forgotten_passes()  // If hours have passed, some stops are already old.
  expect_same(model, shown)
  expect_same_alarms(edit site, before, model)
  if site.last_board is some(earlier) { expect_in_order(earlier, shown) }
  site.last_board = shown
  site.note_times(model, shown)
  if foretold is some(forecast) {
    expect forecast.handovers == handovers(before, model)
    if step is :check_in(_, _) | :move(_, _) {
      expect forecast.start_count == start_count(before, model)
    }
  }

  if step is :close(area) {
    expect handovers(before, model)
      .all(it => it.next_leader is not none or (it.area else area) == area)
  }

  if step is :request(_, _) | :switch(_, _) | :end(_) | :confirm(_) | :check_in(_, _) {
    expect handovers(before, model).all(handover => handover.next_leader is not none)
  }

  entries = site.desk().send(Server.site_log.for_day(start, start + 24h)).entries
  lines = entries.map(it => Line { person: it.person, event: it.event, detail: it.detail })
  expect lines.sorted()
    == (reshuffled.log_since(before, actor) + model.log_since(reshuffled, actor)).sorted()
  cause = if step is :let_hours_pass(_) { "Time limit" } else { actor }
  expect entries.all(entry => entry.caused_by == cause)
  lines
}

// A day on which any of these never happened would show little.
type Sighting =
  | stop_by_check_out
  | stop_by_new_training
  | stop_by_removed_leader
  | stop_by_removed_person
  | stop_by_time_limit
  | pass_ended_by_time_limit
  | move_to_make_room
  | tool_down
  | late_confirmation
  | late_check_in
  | day_closed
  | stop_by_closing
  | late_move
  | late_reopening
  | switch_made
  | late_switch
  | late_end_after_one_switch
  | late_end_after_more_switches
  | late_end_after_new_request
  | switch_under_tools_down
  | stop_by_move
  | handover_by_move
  | stop_by_reopening
  | stop_by_lost_sight
  | stop_by_gained_sight

const only_with_several_areas: List<Sighting> = [
  :stop_by_move, :handover_by_move, :stop_by_reopening, :stop_by_lost_sight, :stop_by_gained_sight,
]

table sighting(step: Step, event: Str) -> Sighting? {
  :check_out(_)            | "Told to stop" => :stop_by_check_out
  :train(_, _)             | "Told to stop" => :stop_by_new_training
  :remove_leader(_)        | "Told to stop" => :stop_by_removed_leader
  :remove_person(_)        | "Told to stop" => :stop_by_removed_person
  :let_hours_pass(_)       | "Told to stop" => :stop_by_time_limit
  :let_hours_pass(_)       | "Pass ended"   => :pass_ended_by_time_limit
  :request(_, _)           | "Moved"        => :move_to_make_room
  :switch(_, _)            | "Switched"     => :switch_made
  :confirm(_)              | "Tool down"    => :tool_down
  :close_day               | "Pass ended"   => :day_closed
  :close(_)                | "Told to stop" => :stop_by_closing
  :move(_, _)              | "Told to stop" => :stop_by_move
  :move(_, _)              | "Moved"        => :handover_by_move
  :reopen(_)               | "Told to stop" => :stop_by_reopening
  :mark_sight(_, _, false) | "Told to stop" => :stop_by_lost_sight
  :mark_sight(_, _, true)  | "Told to stop" => :stop_by_gained_sight
  _                        | _              => none
}

// These change nothing, so they leave nothing in the log.
fn late_arrival(model: Model, step: Step) -> Sighting? {
  match step {
    :confirm(pass) if model.has_stopped_since(pass) and pass.stop_count > 0 => :late_confirmation
    :late_check_in(name, area)
      if model.allows(name, :check_in(name, area)) and not model.shifts.has(name) => :late_check_in
    :switch(pass, _) if not model.passes.any(it => it.number == pass.number) => :late_switch
    :switch(pass, _) if model.passes.has(pass) and pass.status is :must_stop =>
      :switch_under_tools_down
    :late_end(pass) if model.switched_to.get(pass.number) is some(next) => {
      if model.passes.any(it => it.number == next) { return :late_end_after_one_switch }
      if model.lives_on(next) { return :late_end_after_more_switches }
      if model.passes.any(it => it.holder == pass.holder) {
        :late_end_after_new_request
      } else {
        none
      }
    }
    :late_move(name, _) if model.shifts.has(name) => :late_move
    :late_reopen(area) if model.closed.has(area) => :late_reopening
    else => none
  }
}

test "all day the board and the log agree with the model" with scenarios {
  set_time_limit(5m)
  seed: u64 = each(1, 2, 3, 4)
  more_areas: List<areas.AreaName> = each([], ["Porch", "Roof"])
  play(() => {
    var dice = random.new(seed), site = open_site(more_areas)
    var model = Model { areas: site.area_ids.keys() }
    var unseen =
      Set.of(Sighting.all.filter(it => model.areas.size > 1 or not only_with_several_areas.has(it)))
    var known = List<site_model.Pass>()
    for count in 0..3000 {
      if count >= 560 and unseen.size == 0 { break }
      known.extend(model.passes.filter(pass => not known.any(it => it.number == pass.number)))
      gone = known.filter(pass => not model.passes.any(it => it.number == pass.number))
      step = if dice.below(10) == 0 and not known.is_empty() {
        random_switch(model, known, site.tool_ids.keys(), edit dice)
      } else if dice.below(20) == 0 and not gone.is_empty() {
        random_late_end(model, gone, edit dice)
      } else if dice.below(5) == 0 {
        random_area_step(site, model, edit dice)
      } else {
        random_step(model, site.tool_ids.keys(), edit dice)
      }

      if late_arrival(model, step) is some(seen) { _ = unseen.swap_remove(seen) }
      for line in take_step(edit site, edit model, random_actor(step, edit dice), step) {
        if sighting(step, line.event) is some(seen) { _ = unseen.swap_remove(seen) }
      }
    }

    expect unseen == Set<Sighting>()
  })
}
