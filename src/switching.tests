// Switching a pass to another tool or area. These scenes call the server directly.
import calls { Seen }
import tasks
import server/scenarios { anonymous, kill, start }
import ./areas
import ./helpers { House, Site, Worker, holder, new_site, volunteer }
import ./main { play }
import ./passes
import ./people
import ./site_log
import ./tools

with scenarios

// Lena stands at Porch, from where she can see the whole house.
pub fn house_with_lena(limit: Int = 2) -> (Site, House, Worker) {
  site = new_site()
  house = site.lay_out_house()
  lena = site.leader("Lena", [site.saw, site.scaffold], limit, at: house.porch)
  (site, house, lena)
}

test "a switch leaves one pass, for the new tool and area, and no alarm" {
  play(() => {
    (site, house, _) = house_with_lena()
    ann = holder("Ann", site.saw, at: house.yard)
    entry_count = site.log().size
    ann.switch(1, site.scaffold, house.roof)
    expect site.line() == "Ann with Lena" and site.work() == ["Scaffold at Roof #2"]
    expect ann.ended_pass() is none
    expect site.log()[entry_count..] == [
      "Ann / Switched / Saw at Yard #1 to Scaffold at Roof #2",
      "Ann / Covered / Roof: Scaffold #2, with Lena",
    ]
  })
}

test "a switch goes to the back of the line, unless it's to what they already have" {
  play(() => {
    (site, house, _) = house_with_lena(limit: 1)
    ann = holder("Ann", site.saw, at: house.yard)
    (bo, _) = (holder("Bo", site.saw, at: house.yard), holder("Cy", site.saw, at: house.yard))
    log = site.log()
    ann.switch(1, site.saw, house.yard)
    bo.switch(2, site.saw, house.yard)
    expect site.line() == "Ann with Lena, Bo paused, Cy paused" and site.log() == log

    bo.switch(2, site.saw, house.roof)
    ann.switch(1, site.scaffold, house.yard)
    expect site.line() == "Cy with Lena, Bo paused, Ann paused"
  })
}

test "only a coordinator switches someone else's pass, and the log names them" {
  play(() => {
    (site, house, lena) = house_with_lena()
    di = site.admin.send(Server.people.add_walk_in("Di"))
    _ = site.admin.send(Server.passes.request(di, site.saw, house.yard))
    for other in [lena, volunteer("Bo")] {
      expect other.switch(1, each(site.saw, site.scaffold), house.yard) fails e
        and e.kind is :forbidden
    }

    expect anonymous().send(Server.passes.switch(1, site.scaffold, house.yard)) fails e
      and e.kind is :signed_out
    expect site.work() == ["Saw at Yard #1"]
    site.admin.send(Server.passes.switch(1, site.scaffold, house.yard))
    expect site.line() == "Di with Lena" and site.work() == ["Scaffold at Yard #2"]
    entries = site.admin.send(Server.site_log.for_day(Clock.now() - 1h, Clock.now() + 1h)).entries
    expect entries.filter(it => it.event == "Switched").map(it => "{it.person} by {it.caused_by}")
      == ["Di by Admin"]
  })
}

test "a switch to an area or a tool that has been removed is refused" {
  play(() => {
    (site, house, _) = house_with_lena()
    ann = holder("Ann", site.saw, at: house.yard)
    site.admin.send(Server.areas.remove(Seen.of(areas.Area { id: house.roof, name: "Roof" })))
    site.admin.send(Server.tools.remove(Seen.of(site.admin.send(Server.tools.list())[1])))
    expect ann.switch(1, site.saw, house.roof) fails e
      and e.message == "That area has been removed."
    expect ann.switch(1, site.scaffold, house.yard) fails e
      and e.message == "That tool has been taken off the list."
    expect site.line() == "Ann with Lena" and site.work() == ["Saw at Yard #1"]
  })
}

test "a held-up switch is refused if that pass has ended or been switched since" {
  play(() => {
    (site, house, _) = house_with_lena()
    ann = holder("Ann", site.saw, at: house.yard)
    ann.end_pass(1)
    ann.request(site.saw, at: house.porch)
    ann.switch(2, site.saw, house.roof)
    ann.switch(3, site.saw, house.porch)
    expect ann.switch(each(1, 2, 3), site.scaffold, house.yard) fails e
      and e.message == "That pass has ended or been switched since. Check the board."
    expect site.line() == "Ann with Lena" and site.work() == ["Saw at Porch #4"]
  })
}

test "nobody under Tools down is switched until their tool is confirmed down" {
  play(() => {
    (site, house, lena) = house_with_lena()
    ann = holder("Ann", site.saw, at: house.yard)
    lena.check_out()
    for client in [ann.client, site.admin] {
      expect client.send(Server.passes.switch(1, site.scaffold, house.yard)) fails e
        and e.message == "Ann's tool has to be confirmed down first."
    }

    expect site.line() == "Ann must stop" and site.work() == ["Saw at Yard #1"]
    ann.confirm_tool_down(1)
    ann.switch(1, site.scaffold, house.yard)
    expect site.line() == "Ann paused" and site.work() == ["Scaffold at Yard #2"]
  })
}

test "of two switches at once only one is made, and a request can't overfill the crew" {
  play(() => {
    (site, house, _) = house_with_lena(limit: 1)
    (ann, bo) = (holder("Ann", site.saw, at: house.yard), volunteer("Bo"))
    replies = simulate(only: [], () => tasks.map_index(3, i => match i {
      0 => ann.client.post_call(Server.passes.switch(1, site.scaffold, house.yard))
      1 => site.admin.post_call(Server.passes.switch(1, site.saw, house.roof))
      else => bo.client.post_call(Server.passes.request(bo.id, site.saw, house.porch))
    }))

    expect replies[..2].count(reply => reply.status() == 200) == 1
    expect site.line() is "Ann with Lena, Bo paused" | "Bo with Lena, Ann paused"
    made = if replies[0].status() == 200 { "Scaffold at Yard" } else { "Saw at Roof" }
    expect site.work().any(work => work.starts_with(made))
  })
}

test "a switch is saved whole or not at all through any crash, and only once" {
  set_time_limit(2m)
  play(() => {
    (site, house, _) = house_with_lena()
    same_call = holder("Ann", site.saw, at: house.yard).client.with_header("idempotency-key", "k1")
    switch = Server.passes.switch(1, site.scaffold, house.roof)
    _ = simulate(() => same_call.post_call(switch))
    expect site.line() == "Ann with Lena"
    expect site.work()[0] is "Saw at Yard #1" | "Scaffold at Roof #2"
    same_call.send(switch)
    kill()
    start([])
    expect site.work() == ["Scaffold at Roof #2"]
    expect site.log().count(line => line.contains("/ Switched /")) == 1
  })
}
