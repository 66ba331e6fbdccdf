// Compares what the server says with what the model does.
import ../account
import ../board { Board }
import ../forecast { Forecast, Handover }
import ../site_log
import ../site_model { Job, Line, Model, Status, Step }
import ./driver { Driver }

fn status_on(shown: Board, pass: board.Pass) -> Status {
  match pass.status {
    :covered(id) =>
      :watched_by(shown.leaders.first_where(leader => leader.id == id)?.name else "nobody")
    :must_stop => :must_stop
    :paused => :paused
  }
}

pub fn watcher_on(shown: Board, number: Int) -> Text? {
  pass = try shown.passes.first_where(it => it.number == number)
  if status_on(shown, pass) is :watched_by(name) { some(name) } else { none }
}

pub fn expect_same(model: Model, shown: Board) {
  area_names = Map.of(shown.areas, area => (copy area.id, copy area.name))
  expect shown.areas.all(area => area.is_closed == model.closed.has(area.name))
  expect shown.passes.map(pass => copy area_names[pass.area_id])
    == model.passes.map(pass => copy pass.area)
  expect shown.passes.map(
    pass => (pass.number, copy pass.holder, copy pass.tool, status_on(shown, pass))
  ) == model.passes.map(pass => (pass.number, copy pass.holder, copy pass.tool, copy pass.status))
  expect shown.leaders.size == model.leaders.size
  for leader in shown.leaders {
    expect model.leaders.get(leader.name)
      == site_model.Leader { tools: leader.tools, limit: leader.limit }
    expect leader.is_checked_in == model.shifts.has(leader.name)
    if leader.post is some(post) { expect area_names[post.area_id] == model.stands[leader.name] }
  }

  for tool in shown.tools {
    expect tool.by_area.size == model.areas.size
    for here in tool.by_area {
      job = Job { tool: tool.name, area: area_names[here.area_id] }
      expect here.outlook == outlook(model, job)
      expect here.waiting
        == model.passes.count(pass => pass.job() == job and pass.status is not :watched_by(_))
    }
  }
}

fn outlook(model: Model, job: Job) -> board.Outlook {
  if model.closed.has(job.area) { return :area_closed }
  if not model.shifts.keys().any(name => model.may_watch(name, job)) { return :no_leader }
  if model.can_cover(model.jobs_in_use() + [copy job]) { :has_room } else { :leaders_full }
}

// Tries every switch that the pass could make, on the model.
pub fn expect_same_offers(
  driver: Driver,
  model: Model,
  pass: site_model.Pass,
  offers: [board.Tool],
) {
  expect offers.size == driver.tool_ids.size
  for tool in offers {
    expect tool.by_area.size == model.areas.size
    for area in model.areas {
      here = tool.by_area.filter(it => it.area_id == driver.area_ids[area])[0]
      job = Job { tool: tool.name, area }
      var switched = copy model
      switched.apply(pass.holder, :switch(pass, job))
      covered = switched.would_cover()
      var is_working = false, others_waiting = 0
      for place, it in switched.passes {
        if it.holder == pass.holder {
          is_working = covered[place]
        } else if it.job() == job and not covered[place] {
          others_waiting += 1
        }
      }

      expect (here.outlook is :has_room) == is_working
      if outlook(model, job) is :area_closed | :no_leader {
        expect here.outlook == outlook(model, job)
      } else {
        expect here.outlook is :has_room | :leaders_full
      }

      if job != pass.job() { expect here.waiting == others_waiting }
    }
  }
}

// To save time, this only asks those who had an alarm, or whose pass has changed.
pub fn expect_same_alarms(edit driver: Driver, before: Model, model: Model) {
  changed = before.passes.filter(pass => not model.passes.has(pass)).map(pass => copy pass.holder)
  for name in before.alarms.keys() + changed {
    client = driver.clients.get(name) else continue
    me = client.send(Server.account.me())
    expect me.ended_pass == model.alarms.get(name)
    if driver.last_news.get(name) is some(last) { expect me == last or me.revision > last.revision }
    driver.last_news[name] = me
  }
}

// A page goes by the revision to tell which of two boards is newer.
pub fn expect_in_order(earlier: Board, later: Board) {
  expect later.revision >= earlier.revision
  if later.revision == earlier.revision {
    expect later.passes.map(pass => (pass.number, copy pass.status))
      == earlier.passes.map(pass => (pass.number, copy pass.status))
  }
}

// Those who have been stopped or moved, as a preview would list them.
fn handovers(before: Model, after: Model) -> List<Handover> {
  before.passes.filter_map(was => {
    now = try after.passes.first_where(pass => pass.number == was.number)
    if was.status is not :watched_by(_) or was.status == now.status { return none }
    next_leader = if now.status is :watched_by(name) { some(copy name) } else { none }
    area = if after.areas.size > 1 { some(copy now.area) } else { none }
    some(Handover { number: now.number, holder: now.holder, tool: now.tool, area, next_leader })
  })
}

fn start_count(before: Model, after: Model) -> Int {
  before.passes.count(was => {
    was.status is not :watched_by(_)
      and after.passes.any(now => now.number == was.number and now.status is :watched_by(_))
  })
}

pub fn expect_as_foretold(forecast: Forecast, step: Step, before: Model, after: Model) {
  expect forecast.handovers == handovers(before, after)
  if step is :check_in(_, _) | :move(_, _) {
    expect forecast.start_count == start_count(before, after)
  }
}

// A closing stops nobody outside its area, and some steps stop nobody at all.
pub fn expect_no_needless_stop(step: Step, before: Model, after: Model) {
  stopped = handovers(before, after).filter(handover => handover.next_leader is none)
  if step is :close(area) { expect stopped.all(it => (it.area else area) == area) }
  if step is :request(_, _) | :switch(_, _) | :end(_) | :confirm(_) | :check_in(_, _) {
    expect stopped.is_empty()
  }
}

pub fn expect_same_log(driver: Driver, since: Moment, expected: [Line], cause: Str) {
  entries = driver.desk().send(Server.site_log.for_day(since, since + 24h)).entries
  lines = entries.map(it => Line { person: it.person, event: it.event, detail: it.detail })
  expect lines.sorted() == expected.sorted()
  expect entries.all(entry => entry.caused_by == cause)
}
