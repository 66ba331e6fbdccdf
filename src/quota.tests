import calls { Edit }
import test_tabs { css }
import server/scenarios { kill, move_clock, start, wait }
import ./account
import ./closures
import ./helpers { Site, Worker, holder, lena_and_ann, new_site, volunteer }
import ./main { play, play_after }
import ./old_data { save_old_log }
import ./page_helpers { request_tool }
import ./passes
import ./people { invited }
import ./site_log
import ./shifts
import ./state

with scenarios

fn log_size(site: Site) -> Int {
  site.admin.send(Server.site_log.for_day(Clock.now() - 1h, Clock.now() + 1h)).entries.size
}

test "a volunteer can't request and return passes without end" with test_tabs {
  set_time_limit(2m)
  play(() => {
    (site, eve) = (new_site(), volunteer("Eve"))
    for number in 1..=200 {
      eve.request(site.saw)
      eve.end_pass(number)
    }

    tab = eve.client.open_tab("/")
    request_tool(tab, "Saw")
    expect log_size(site) == 400
    expect tab.has_text(css("body"), "You've made too many changes today. Ask a coordinator.")

    _ = site.admin.send(Server.passes.request(eve.id, site.saw))
    expect site.line() == "Eve paused"
  })
}

// Each way for someone who isn't a coordinator to add to the log, and end where they began.
type Errand = take_pass | lead | rename

// Returns false if the start is refused. The end never may be.
fn run_errand(site: Site, worker: Worker, errand: Errand) -> Bool {
  match errand {
    :take_pass => {
      request = Server.passes.request(worker.id, site.saw)
      number = worker.client.send(request) catch _ { return false }
      worker.end_pass(number)
    }
    :lead => {
      worker.check_in() catch _ { return false }
      worker.check_out()
    }
    :rename => {
      name = worker.me().name
      renaming = Server.account.rename(Edit.of(name, if name == "Eve" { "Eva" } else { "Eve" }))
      _ = worker.client.send(renaming) catch _ { return false }
    }
  }

  true
}

test "any mix of changes is cut off at 200 a day, even by way of a restart" {
  set_time_limit(3m)
  mix: List<Errand> = each([:take_pass], [:lead], [:rename], [:lead, :take_pass, :rename])
  play(() => {
    site = new_site()
    eve = site.away_leader("Eve", [site.saw], 3)
    for count in 0..200 { expect run_errand(site, eve, mix[count % mix.size]) }

    kill()
    wait(23h)
    start([])
    expect not Errand.all.any(errand => run_errand(site, eve, errand)) and log_size(site) == 0
    expect run_errand(site, volunteer("Ann"), :take_pass)

    move_clock(1h)
    expect Errand.all.all(errand => run_errand(site, eve, errand))
  })
}

test "changes still count when the log is full, and so has stopped growing" {
  set_time_limit(2m)
  play_after(
    () => save_old_log(List.filled(400, 250) + List.filled(10, 7_990_000)),
    () => {
      start([])
      (site, eve) = (new_site(), volunteer("Eve"))
      for _ in 0..200 { expect run_errand(site, eve, :rename) }

      expect not run_errand(site, eve, :rename)
    },
  )
}

test "moves count, even those that stop someone, but a closing and a check-out never do" {
  set_time_limit(2m)
  play(() => {
    site = new_site()
    house = site.lay_out_house()
    lena = site.leader("Lena", [site.saw], 1, at: house.yard)
    _ = holder("Ann", site.saw, at: house.yard)
    for count in 1..200 {
      lena.move(if count % 2 == 1 { house.roof } else { house.yard })
    }

    expect lena.move(house.yard) fails e
      and e.message == "You've made too many changes today. Check out instead."
    site.admin.send(Server.shifts.move(lena.id, lena.post(), house.yard))
    expect site.line() == "Ann with Lena"
    expect lena.move(house.roof) fails e and e.message.ends_with("Check out instead.")

    // Nobody is working on the roof, so its closing stops nobody.
    for _ in 0..2 { lena.client.send(Server.closures.close(house.roof)) }

    lena.check_out()
    expect site.line() == "Ann must stop"
  })
}

test "a switch counts once, whether or not it's covered, and one that changes nothing doesn't" {
  set_time_limit(2m)
  play(() => {
    (site, area_id) = (new_site(), state.first_area_id)
    _ = site.leader("Lena", [site.scaffold], 2)
    ann = holder("Ann", site.saw)
    ann.switch(1, site.saw, area_id)
    for number in 1..200 {
      ann.switch(number, if number % 2 == 1 { site.scaffold } else { site.saw }, area_id)
    }

    log = site.log()
    expect ann.switch(200, site.saw, area_id) fails e
      and e.message == "You've made too many changes today. Ask a coordinator."
    expect site.line() == "Ann with Lena" and site.work() == ["Scaffold at Main site #200"]
    expect site.log() == log
    site.admin.send(Server.passes.switch(200, site.saw, area_id))
    ann.end_pass(201)
    expect site.line() == ""
  })
}

test "someone at the limit can still put their tool down, and dismiss an alarm" {
  set_time_limit(2m)
  play(() => {
    (site, lena, ann) = lena_and_ann()
    for number in 1..200 {
      ann.end_pass(number)
      ann.request(site.saw)
    }

    lena.check_out()
    ann.confirm_tool_down(200)
    expect site.line() == "Ann paused"
    lena.check_in()
    lena.end_pass(200)
    expect ann.request(site.saw) fails e
      and e.message == "You've made too many changes today. Ask a coordinator."
    expect ann.ended_pass() == 200
    ann.client.send(Server.passes.dismiss_alarm(200))
    expect ann.ended_pass() is none
  })
}

test "a coordinator, who may act for a whole site, isn't cut off" {
  set_time_limit(2m)
  play(() => {
    (site, (client, id)) = (new_site(), invited("Cora", :coordinator))
    for _ in 0..=200 { expect run_errand(site, Worker { client, id }, :take_pass) }
  })
}
