// A plain model of the site, written from NOTES.md. It does no matching, and calls none of the
// server's code.

pub type Status = watched_by(Text) | must_stop | paused

// People, tools and areas are known by name, and times are whole hours since the start.
pub data Pass {
  number: Int,
  holder: Text,
  tool: Text,
  area: Text,
  hour: Int,
  status: Status = :paused,
  last_watched: Int? = none,
  stop_count: Int = 0,
}

pub data Leader { tools: List<Text>, limit: Int }

pub data Job { tool: Text, area: Text }

pub fn Pass.job(self) -> Job { Job { tool: @tool, area: @area } }

pub data Model {
  areas: List<Text>,
  closed: Set<Text> = Set(),
  in_sight: Set<(Text, Text)> = Set(),  // Has each pair both ways round.
  leaders: Map<Text, Leader> = Map(),
  shifts: Map<Text, Int> = Map(),   // When each began.
  stands: Map<Text, Text> = Map(),  // Where each leader last checked in or moved to.
  have_checked_out: Set<Text> = Set(),
  passes: List<Pass> = [],
  alarms: Map<Text, Int> = Map(),      // The number of the pass that was ended.
  switched_to: Map<Int, Int> = Map(),  // For each pass that was switched, the new one's number.
  last_number: Int = 0,
  hour: Int = 0,
}

pub const coordinator = "Cora"

pub type Step =
  | check_in(name: Text, area: Text)
  | late_check_in(name: Text, area: Text)  // It was sent before their last check-out.
  | move(name: Text, area: Text)
  | late_move(name: Text, area: Text)  // It was sent before their last move or check-out.
  | close(Text)
  | reopen(Text)
  | late_reopen(Text)  // It was sent before the last press of Close.
  | mark_sight(one: Text, other: Text, is_clear: Bool)
  | check_out(Text)
  | request(holder: Text, job: Job)
  | switch(pass: Pass, job: Job)  // The pass may have ended or been switched since.
  | end(Pass)
  | late_end(Pass)  // The pass has ended or been switched since.
  | confirm(Pass)   // The pass as it was seen, which may have been at an earlier stop.
  | dismiss(holder: Text, number: Int)
  | train(Text, Leader)
  | remove_leader(Text)
  | remove_person(Text)
  | close_day
  | let_hours_pass(Int)

pub fn Model.allows(self, actor: Str, step: Step) -> Bool {
  is_coordinator = actor == coordinator
  match step {
    :check_in(name, area) if @shifts.has(name) and @stands[name] != area => false
    :check_in(name, _) =>
      (is_coordinator or actor == name) and @leaders.has(name) and not @has_pass(name)
    :late_check_in(name, area) => @allows(actor, :check_in(name, area)) and @shifts.has(name)
    :move(name, _) => (is_coordinator or actor == name) and @shifts.has(name)
    :late_move(_, _) | :late_reopen(_) => false
    :close(_) => is_coordinator or @shifts.has(actor)
    :reopen(_) | :mark_sight(_, _, _) => is_coordinator
    :check_out(name) => is_coordinator or actor == name
    :request(name, _) =>
      (is_coordinator or actor == name) and not @shifts.has(name) and not @has_pass(name)
    :switch(seen, _) => (is_coordinator or actor == seen.holder)
      and @passes.any(pass => pass.number == seen.number and pass.status is not :must_stop)
    :end(pass) => is_coordinator or actor == pass.holder or pass.status == :watched_by(actor)
    :late_end(pass) => not @lives_on(pass.number)
    :confirm(pass) if @has_stopped_since(pass) => false
    :confirm(pass) => is_coordinator or actor == pass.holder or @leaders.has(actor)
    :train(_, _) | :remove_leader(_) | :remove_person(_) | :close_day => is_coordinator
    :dismiss(_, _) | :let_hours_pass(_) => true
  }
}

fn Model.has_pass(self, name: Str) -> Bool { @passes.any(pass => pass.holder == name) }

// Whether this pass is open, or else the one that it has become by any number of switches.
pub fn Model.lives_on(self, number: Int) -> Bool {
  if @switched_to.get(number) is some(next) { return @lives_on(next) }
  @passes.any(pass => pass.number == number)
}

pub fn Model.has_stopped_since(self, seen: Pass) -> Bool {
  @passes.any(pass => {
    pass.number == seen.number and pass.status is :must_stop and pass.stop_count > seen.stop_count
  })
}

// This leaves out the reshuffle.
pub fn Model.apply(edit self, actor: Str, step: Step) {
  held = copy @passes
  @change_board(step)
  if step is :request(name, _) | :dismiss(name, _) { _ = @alarms.swap_remove(name) }
  if step is :switch(pass, job) and job != pass.job() and actor == pass.holder {
    _ = @alarms.swap_remove(actor)
  }

  for pass in held {
    is_ended = not @passes.any(it => it.number == pass.number)
    if is_ended and pass.holder != actor and pass.status is :watched_by(_) | :must_stop {
      @alarms[pass.holder] = pass.number
    }
  }

  if step is :let_hours_pass(_) { @alarms = Map() }
}

fn Model.change_board(edit self, step: Step) {
  match step {
    :check_in(name, area) => {
      if not @shifts.has(name) { @shifts[name] = @hour }
      @stands[name] = area
    }
    :move(name, area) => @stands[name] = area
    :close(area) => _ = @closed.add(area)
    :reopen(area) => _ = @closed.swap_remove(area)
    :mark_sight(one, other, is_clear) => {
      for pair in [(one, other), (other, one)] {
        if is_clear { _ = @in_sight.add(pair) } else { _ = @in_sight.swap_remove(pair) }
      }
    }
    :late_check_in(_, _) | :late_move(_, _) | :late_reopen(_) | :late_end(_) => {}
    :dismiss(_, _) => {}
    :check_out(name) => if @shifts.swap_remove(name) is not none { _ = @have_checked_out.add(name) }
    :request(holder, Job { tool, area }) => {
      @last_number += 1
      @passes.push(Pass { number: @last_number, holder, tool, area, hour: @hour })
    }
    :switch(pass, job) => if job != pass.job() {
      @passes.retain(it => it.holder != pass.holder)
      @change_board(:request(pass.holder, job))
      @switched_to[pass.number] = @last_number
    }
    :end(ended) => @passes.retain(pass => pass != ended)
    :confirm(confirmed) => {
      for edit pass in @passes {
        if pass == confirmed and pass.status is :must_stop { pass.status = :paused }
      }
    }
    :train(name, leader) => @leaders[name] = leader
    :remove_leader(name) => _ = (@shifts.swap_remove(name), @leaders.swap_remove(name))
    :remove_person(name) => {
      @change_board(:remove_leader(name))
      _ = @have_checked_out.swap_remove(name)
      @passes.retain(pass => pass.holder != name)
    }
    :close_day => (@shifts, @passes) = (Map(), [])
    :let_hours_pass(hours) => {
      now = @hour + hours
      @hour = now
      for edit pass in @passes {
        if pass.status is :watched_by(name) { pass.last_watched = min(now, @shifts[name] + 12) }
      }

      @shifts.retain((_, began) => now - began < 12)
      @end_forgotten_passes()
    }
  }
}

pub fn Model.end_forgotten_passes(edit self) {
  now = @hour
  @passes.retain(pass => {
    now - pass.hour < 12 or pass.status is :watched_by(_) or pass.last_watched == now
  })
}

// Several reshuffles may be as good as each other. So this takes the one that the server chose, as
// each pass's leader, and expects it to keep the rules.
pub fn Model.reshuffle_as(edit self, watchers: [Text?]) {
  var covered = List<Job>()
  for place, pass in @passes {
    expect (watchers[place] is not none) == @can_cover(covered + [pass.job()])
    name = watchers[place] else continue
    covered.push(pass.job())
    expect @may_watch(name, pass.job())
    expect watchers.count(watcher => watcher == name) <= @leaders[name].limit
  }

  var moves = 0
  for place, watcher in watchers {
    if watcher is some(name) { moves += @passes[place].moves_to(name) }
  }

  expect moves == @fewest_moves(watchers)

  for place, watcher in watchers {
    edit pass = @passes[place]
    if watcher is some(name) {
      pass.status = :watched_by(name)
      pass.last_watched = @hour
    } else if pass.status is :watched_by(_) {
      pass.status = :must_stop
      pass.stop_count += 1
    }
  }
}

pub fn Model.may_watch(self, name: Str, job: Job) -> Bool {
  @shifts.has(name)
    and @leaders[name].tools.has(job.tool)
    and not @closed.has(job.area)
    and (@stands[name] == job.area or @in_sight.has((@stands[name], job.area)))
}

// By Hall's theorem, some passes can all be covered just if every group of leaders has enough
// places for those that nobody else may watch. Each leader is one bit of a group.
pub fn Model.can_cover(self, wanted: [Job]) -> Bool {
  present = @shifts.keys()
  bits = List.filled_by(present.size, at => (1 << at, copy present[at]))
  able = wanted.map(job => bits.sum(((bit, name)) => if @may_watch(name, job) { bit } else { 0 }))
  for group in 0..(1 << present.size) {
    places = bits.sum(((bit, name)) => if (group & bit) != 0 { @leaders[name].limit } else { 0 })
    if able.count(leaders => (leaders | group) == group) > places { return false }
  }

  true
}

// Which passes are covered once each has had its turn.
pub fn Model.would_cover(self) -> List<Bool> {
  var jobs = List<Job>(), covered = List<Bool>()
  for pass in @passes {
    fits = @can_cover(jobs + [pass.job()])
    if fits { jobs.push(pass.job()) }
    covered.push(fits)
  }

  covered
}

pub fn Model.jobs_in_use(self) -> List<Job> {
  @passes.filter(pass => pass.status is :watched_by(_)).map(pass => pass.job())
}

fn Pass.moves_to(self, name: Str) -> Int {
  if @status is :watched_by(last) and last != name { 1 } else { 0 }
}

// Tries every way to cover the same passes as `watchers` does.
fn Model.fewest_moves(self, watchers: [Text?]) -> Int? {
  present = @shifts.keys()
  var fewest = Map<List<Int>, Int>()  // By how many places each leader has left.
  fewest[present.map(name => @leaders[name].limit)] = 0
  for place, pass in @passes {
    if watchers[place] is none { continue }
    for room, moves_so_far in replace(edit fewest, Map()) {
      for at, name in present {
        if room[at] == 0 or not @may_watch(name, pass.job()) { continue }
        var left = copy room
        left[at] -= 1
        moves = moves_so_far + pass.moves_to(name)
        fewest[left] = min(moves, fewest.get(left) else moves)
      }
    }
  }

  fewest.values().min()
}

// ## What the log should say

pub data Line { person: Text, event: Text, detail: Text = "" }

pub Line is Ordered

pub fn Model.log_since(self, before: Model, actor: Str) -> List<Line> {
  var lines = List<Line>()
  for area in @areas {
    if @closed.has(area) != before.closed.has(area) {
      event = if @closed.has(area) { "Area closed" } else { "Area reopened" }
      lines.push(Line { person: actor, event, detail: area })
    }

    for other in @areas {
      is_clear = @in_sight.has((area, other))
      if area < other and is_clear != before.in_sight.has((area, other)) {
        detail = "{area} and {other}: {if is_clear { "in" } else { "out of" }} sight"
        lines.push(Line { person: actor, event: "Sight changed", detail })
      }
    }
  }

  for person in Set.of(before.leaders.keys() + @leaders.keys()) {
    if @shifts.has(person) != before.shifts.has(person) {
      lines.push(Line {
        person,
        event: if @shifts.has(person) { "Checked in" } else { "Checked out" },
        detail: @stands[person],
      })
    } else if @stands.get(person) != before.stands.get(person) {
      detail = "{before.stands[person]} to {@stands[person]}"
      lines.push(Line { person, event: "Changed area", detail })
    }

    if @leaders.get(person) != before.leaders.get(person) {
      training = @leaders.get(person).map(it => "{it.tools.join(", ")}, limit {it.limit}")
      lines.push(Line {
        person,
        event: "Training changed",
        detail: training else "No longer a leader",
      })
    }
  }

  for number in 1..=@last_number {
    was = before.passes.first_where(pass => pass.number == number)
    now = @passes.first_where(pass => pass.number == number)
    pass = now else was else continue
    detail = "{pass.area}: {pass.tool} #{number}"
    if now is none and @passes.first_where(it => it.holder == pass.holder) is some(next) {
      change = "{pass.tool} at {pass.area} #{number} to {next.tool} at {next.area} #{next.number}"
      lines.push(Line { person: pass.holder, event: "Switched", detail: change })
      continue
    }

    if not before.has_pass(pass.holder) {
      lines.push(Line { person: pass.holder, event: "Requested", detail })
    }

    if now?.status == (was?.status else :paused) { continue }
    leader = if now?.status is some(:watched_by(name)) { ", with {name}" } else { "" }
    lines.push(Line {
      person: pass.holder,
      event: event_for(was?.status, now?.status),
      detail: detail + leader,
    })
  }

  lines
}

table event_for(was: Status?, now: Status?) -> Str {
  _                    | none                 => "Pass ended"
  some(:watched_by(_)) | some(:watched_by(_)) => "Moved"
  _                    | some(:watched_by(_)) => "Covered"
  _                    | some(:must_stop)     => "Told to stop"
  _                    | some(:paused)        => "Tool down"
}
