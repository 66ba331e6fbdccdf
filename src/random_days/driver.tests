// Takes the model's steps on the real server.
import calls { Edit, Seen }
import server/scenarios { TestClient, move_clock, wait }
import ../account { Me, signed_in }
import ../areas
import ../board { Board }
import ../closures
import ../day
import ../forecast { Forecast }
import ../helpers { volunteer }
import ../leaders { Training }
import ../passes
import ../people { invited }
import ../shifts
import ../sight
import ../site_model { Job, Model, Step, coordinator }
import ../tools

// Any of these may hold a pass, and the first five may be made leaders.
pub const cast: List<Text> = [
  "Lena", "Max", "Noor", "Omar", "Walt", "Ann", "Bo", "Cy", "Di", "Ed", "Flo", "Gus", "Wanda",
  "Wes", "Will", "Wyn",
]

pub fn is_walk_in(name: Str) -> Bool { name.starts_with("W") }

// People, tools and areas are by name.
pub data Driver {
  clients: Map<Text, TestClient>,
  ids: Map<Text, Text> = Map(),
  tool_ids: Map<Text, Text>,
  area_ids: Map<Text, Text>,
  posts: Map<Text, List<shifts.Post>> = Map(),   // Each that the board has shown for a leader.
  check_outs: Map<Text, List<Moment?>> = Map(),  // Each `last_check_out` that the board has shown.
  stop_times: Map<(Int, Int), Moment?> = Map(),  // By a pass's number and its count of stops.
  last_board: Board? = none,
  last_news: Map<Text, Me> = Map(),
}

pub fn Driver.new(more_areas: [areas.AreaName]) -> Driver {
  (desk, _) = invited(coordinator, :coordinator)
  desk.send(Server.tools.add_usual())
  tool_ids = Map.of(desk.send(Server.tools.list()), tool => (Text(tool.details.name), copy tool.id))
  for name in more_areas { _ = desk.send(Server.areas.add(name)) }

  area_ids = Map.of(desk.send(Server.areas.list()), area => (Text(area.name), copy area.id))
  var driver = Driver { clients: Map(), tool_ids, area_ids }
  driver.clients[coordinator] = desk
  for name in cast { driver.admit(name) }

  driver
}

pub fn Driver.desk(self) -> TestClient { @clients[coordinator] }

// Adds someone, or brings them back after they've been removed or disabled.
pub fn Driver.admit(edit self, name: Str) {
  if is_walk_in(name) {
    @ids[name] = @desk().send(Server.people.add_walk_in(name))
  } else if @ids.get(name) is some(id) {
    @desk().send(Server.people.set_disabled(id, false))
    @clients[name] = signed_in(name)
  } else {
    worker = volunteer(name)
    @ids[name] = worker.id
    @clients[name] = worker.client
  }
}

fn Driver.send(self, actor: Str, step: Step) {
  client = @clients[actor]
  match step {
    :check_in(name, area) | :late_check_in(name, area) => {
      shown = (@check_outs.get(name) else [none]).reversed()
      age = if step is :late_check_in(_, _) { 1 } else { 0 }
      client.send(Server.shifts.check_in(@ids[name], shown[age], @area_ids[area]))
    }
    :move(name, area) | :late_move(name, area) => {
      age = if step is :late_move(_, _) { 1 } else { 0 }
      client.send(Server.shifts.move(@ids[name], @posts[name].reversed()[age], @area_ids[area]))
    }
    :close(area) => client.send(Server.closures.close(@area_ids[area]))
    :reopen(area) | :late_reopen(area) => {
      shown = client.send(Server.board.current()).areas.filter(it => it.name == area)[0]
      age = if step is :late_reopen(_) { 1 } else { 0 }
      client.send(Server.closures.reopen(shown.id, shown.close_count - age))
    }
    :mark_sight(one, other, false) =>
      client.send(Server.sight.mark_blocked(@area_ids[one], @area_ids[other]))
    :mark_sight(one, other, true) => {
      lines = @desk().send(Server.sight.list())
      line = lines.filter(it => it.from.name == one and it.to.name == other)[0]
      client.send(Server.sight.mark_clear(line.from.id, line.to.id, line.times_blocked))
    }
    :check_out(name) => client.send(Server.shifts.check_out(@ids[name]))
    :request(name, Job { tool, area }) =>
      _ = client.send(Server.passes.request(@ids[name], @tool_ids[tool], @area_ids[area]))
    :switch(pass, Job { tool, area }) =>
      client.send(Server.passes.switch(pass.number, @tool_ids[tool], @area_ids[area]))
    :end(pass) | :late_end(pass) => client.send(Server.passes.end(pass.number))
    :confirm(pass) => {
      last_stopped = @stop_times[(pass.number, pass.stop_count)]
      client.send(Server.passes.confirm_tool_down(pass.number, last_stopped))
    }
    :dismiss(_, number) => client.send(Server.passes.dismiss_alarm(number))
    :train(name, leader) => {
      training = Training {
        tool_ids: leader.tools.map(tool => copy @tool_ids[tool]),
        limit: leader.limit,
      }

      match @record_of(name) {
        some(saved) =>
          _ = client.send(Server.leaders.update(saved.id, Edit.of(saved.training, training)))
        none => client.send(Server.leaders.add(training, @ids[name]))
      }
    }
    :remove_leader(name) =>
      client.send(Server.leaders.remove(Seen.of(@record_of(name) else panic("not a leader"))))
    :remove_person(name) if is_walk_in(name) => client.send(Server.people.remove(@ids[name]))
    :remove_person(name) => client.send(Server.people.set_disabled(@ids[name], true))
    :close_day => {
      working = client.send(Server.board.current()).passes.filter(pass => pass.status != :paused)
      client.send(Server.day.close(Seen.of(working.map(pass => pass.number))))
    }
    :let_hours_pass(hours) => {
      move_clock(1h * hours)
      wait(3s)
    }
  }
}

// Returns false if the server refuses the step. An error of its own, as from a broken rule, fails
// the test.
pub fn Driver.accepts(self, actor: Str, step: Step) -> Bool {
  @send(actor, step) catch refusal {
    expect refusal.kind is :forbidden | :invalid
    return false
  }

  true
}

// Keeps what a later call brings back, so that one can be sent as if it had been held up.
pub fn Driver.note_times(edit self, model: Model, shown: Board) {
  for place, pass in model.passes {
    @stop_times[(pass.number, pass.stop_count)] = shown.passes[place].last_stopped
  }

  for leader in shown.leaders {
    edit times = @check_outs.get_or_insert(leader.name, [none])
    if times[times.size - 1] != leader.last_check_out { times.push(leader.last_check_out) }
    post = leader.post else continue
    edit posts = @posts.get_or_insert(leader.name, [])
    if posts.last() != post { posts.push(post) }
  }
}

fn Driver.record_of(self, name: Str) -> leaders.Leader? {
  copy try @desk().send(Server.leaders.list()).first_where(leader => leader.name == name)
}

// What whoever takes the step is shown first. Only the choice of an area says how many would start.
pub fn Driver.preview(self, actor: Str, step: Step) -> Forecast? {
  client = @clients[actor]
  match step {
    :check_in(name, area) | :move(name, area) => {
      choices = client.send(Server.shifts.preview_areas(@ids[name]))
      copy choices.filter(choice => choice.area_id == @area_ids[area])[0].forecast
    }
    :check_out(name) => Forecast {
      handovers: client.send(Server.shifts.preview_check_out(@ids[name])),
    }
    :reopen(area) => Forecast {
      handovers: client.send(Server.closures.preview_reopening(@area_ids[area])),
    }
    else => none
  }
}
