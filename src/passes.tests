// These scenes call the server directly, as anyone could.
import calls { Edit, Seen }
import tasks
import server/scenarios { anonymous, kill, start }
import ./account { signed_in }
import ./helpers { holder, new_site, volunteer }
import ./leaders { Training }
import ./main { play }
import ./board
import ./shifts

with scenarios

test "people move to make room, and a returned pass's place goes to the next in line" {
  play(() => {
    site = new_site()
    _ = site.leader("Lena", [site.saw, site.scaffold], 1)
    ann = holder("Ann", site.saw)
    _ = site.leader("Max", [site.saw], 1)
    expect site.line() == "Ann with Lena"

    _ = (holder("Bo", site.scaffold), holder("Cy", site.scaffold), holder("Di", site.saw))
    expect site.line() == "Ann with Max, Bo with Lena, Cy paused, Di paused"

    ann.end_pass(1)
    ann.request(site.saw)
    expect site.line() == "Bo with Lena, Cy paused, Di with Max, Ann paused"
  })
}

test "when a leader steps away the latest pass stops, even if it's in another crew" {
  play(() => {
    site = new_site()
    lena = site.leader("Lena", [site.saw], 1)
    _ = (holder("Ann", site.saw), site.leader("Max", [site.saw, site.scaffold], 1))
    bo = holder("Bo", site.scaffold)
    lena.check_out()
    expect site.line() == "Ann with Max, Bo must stop"

    bo.confirm_tool_down(2)
    _ = holder("Cy", site.saw)
    expect site.line() == "Ann with Max, Bo paused, Cy paused"

    lena.check_in()
    expect site.line() == "Ann with Lena, Bo with Max, Cy paused"
  })
}

test "a change to a leader's record takes effect while they're checked in" {
  play(() => {
    site = new_site()
    lena = site.leader("Lena", [site.saw, site.scaffold], 2)
    _ = (holder("Ann", site.saw), holder("Bo", site.scaffold))
    both = Training { tool_ids: [site.saw, site.scaffold], limit: 2 }
    (fewer, no_saw) =
      (Training { ..both, limit: 1 }, Training { tool_ids: [site.scaffold], limit: 1 })
    _ = site.admin.send(Server.leaders.update(lena.id, Edit.of(both, fewer)))
    expect site.line() == "Ann with Lena, Bo must stop"
    _ = site.admin.send(Server.leaders.update(lena.id, Edit.of(fewer, no_saw)))
    expect site.line() == "Ann must stop, Bo with Lena"
    site.admin.send(Server.leaders.remove(Seen.of(site.admin.send(Server.leaders.list())[0])))
    expect site.line() == "Ann must stop, Bo must stop"
  })
}

test "a tool stays while it has a pass, and then leaves its leaders' lists" {
  play(() => {
    site = new_site()
    (_, ann) = (site.leader("Lena", [site.saw, site.scaffold], 2), holder("Ann", site.saw))
    removal = Server.tools.remove(Seen.of(site.admin.send(Server.tools.list())[0]))
    expect site.admin.send(removal) fails e and e.message == "Ann still has a pass for this tool."
    ann.end_pass(1)
    site.admin.send(removal)
    expect site.admin.send(Server.leaders.list())[0].training.tool_ids == [site.scaffold]
    expect ann.request(site.saw) fails e and e.message == "That tool has been taken off the list."
  })
}

// ## At the same time, late, or twice

test "of four volunteers who ask at once for two places, the first two get them" {
  play(() => {
    site = new_site()
    _ = site.leader("Lena", [site.saw], 2)
    crowd = ["Ann", "Bo", "Cy", "Di"].map(name => volunteer(name))
    simulate(only: [], () => {
      _ = tasks.map_index(
        crowd.size,
        i => crowd[i].client.post_call(Server.passes.request(crowd[i].id, site.saw)),
      )
    })

    open = site.admin.send(Server.board.current()).passes
    expect open.map(pass => pass.status is :covered(_)) == [true, true, false, false]
  })
}

test "a request that races a check-out is never left with the leader who went" {
  play(() => {
    site = new_site()
    (lena, ann) = (site.leader("Lena", [site.saw], 2), volunteer("Ann"))
    simulate(only: [], () => {
      _ = tasks.map_index(3, i => match i {
        0 => lena.client.post_call(Server.shifts.check_out(lena.id))
        1 => ann.client.post_call(Server.passes.request(ann.id, site.saw))
        else => site.admin.post_call(Server.passes.request(ann.id, site.saw))
      })
    })

    expect site.line() is "Ann paused" | "Ann must stop"
  })
}

test "a request is saved once through any crash, and the line outlasts a restart" {
  set_time_limit(2m)
  play(() => {
    site = new_site()
    (_, ann) = (site.leader("Lena", [site.saw], 1), volunteer("Ann"))
    (same_call, request) =
      (ann.client.with_header("idempotency-key", "k1"), Server.passes.request(ann.id, site.saw))
    _ = simulate(() => same_call.post_call(request))
    expect same_call.send(request) == 1
    kill()
    start([])
    _ = holder("Bo", site.saw)
    expect site.line() == "Ann with Lena, Bo paused"
  })
}

test "a late call about an old pass or an old stop changes nothing" {
  play(() => {
    site = new_site()
    (_, ann) = (site.leader("Lena", [site.saw], 1), holder("Ann", site.saw))
    ann.end_pass(1)
    ann.request(site.saw)
    site.end_pass(1)
    site.admin.send(Server.passes.confirm_tool_down(2, none))
    expect site.line() == "Ann with Lena"
  })
}

// ## Refusals

test "nobody holds two passes, or watches while holding one" {
  play(() => {
    site = new_site()
    (lena, ann) = (site.leader("Lena", [site.saw], 2), holder("Ann", site.saw))
    expect ann.request(site.scaffold) fails e
      and e.message == "Ann already has pass #1. Return that one first."
    expect lena.request(site.saw) fails e
      and e.message == "A leader has to check out before taking a pass."
    lena.check_out()
    lena.request(site.saw)
    expect lena.check_in() fails e and e.message == "Lena's own pass has to be returned first."
  })
}

test "only a coordinator acts for others, and a visitor sees nothing" {
  play(() => {
    site = new_site()
    (lena, max, ann) =
      (site.leader("Lena", [site.saw], 1), site.leader("Max", [site.saw], 1), volunteer("Ann"))
    expect anonymous().send(Server.board.current()) fails e and e.kind is :signed_out
    expect ann.check_in() fails e and e.kind is :forbidden
    expect max.client.send(Server.shifts.check_out(lena.id)) fails e and e.kind is :forbidden
    expect max.client.send(Server.shifts.check_in(lena.id, none)) fails e and e.kind is :forbidden
    expect max.client.send(Server.passes.request(ann.id, site.saw)) fails e and e.kind is :forbidden
    promotion = Server.leaders.add(Training { tool_ids: [site.saw] }, ann.id)
    expect ann.client.send(promotion) fails e and e.kind is :forbidden
  })
}

test "the board offers each person just what the server lets them do to a pass" {
  (who, may_confirm, may_end) = each(
    ("Ann", true, true),
    ("Lena", true, true),
    ("admin", true, true),
    ("Max", true, false),
    ("Bo", false, false),
  )
  play(() => {
    site = new_site()
    _ = (site.leader("Lena", [site.saw], 1), site.leader("Max", [site.scaffold], 1))
    _ = (holder("Ann", site.saw), volunteer("Bo"))
    client = signed_in(who)
    pass = copy client.send(Server.board.current()).passes[0]
    expect (pass.may_confirm, pass.may_end) == (may_confirm, may_end)
    expect client.post_call(Server.passes.confirm_tool_down(1, none)).status()
      == (if may_confirm { 200 } else { 403 })
    expect client.post_call(Server.passes.end(1)).status() == (if may_end { 200 } else { 403 })
  })
}
