import calls { Edit, Seen }
import server/access_test { Customer }
import server/scenarios { TestClient, anonymous }
import server/two_worlds
import ./account { joined, signed_in }
import ./areas
import ./closures
import ./helpers { as_worker, new_site }
import ./leaders { Training }
import ./main { play }
import ./people { invited }
import ./tools { ToolDetails }
import ./day
import ./site_log
import ./passes
import ./board

// This fails if a user can see or change what's another's, or use what's only for staff. It finds
// each export by itself, so only what everyone is meant to share is listed here.
test "each route keeps users apart" with scenarios {
  set_time_limit(5m)
  access_test.run(play, set_up_users, [
    :shared("/_calls/account/join"),
    :shared("/_calls/reset/*"),
    :shared("/_calls/board/current"),
    :shared_reply("/_calls/board/preview_switch"),  // It lists the board's tools.

    // Each switch renumbers the pass, which this test can't follow. switching.tests tries it.
    :untested("/_calls/passes/switch"),
  ])
}

// The test above lets a `:shared` route send anything. This one plays a scene twice, changing only
// a secret, and fails if any route then sends an outsider something different.
test "only coordinators can tell what a member's email address is" with scenarios {
  set_time_limit(5m)
  two_worlds.run(play, worlds => {
    (admin, (bo, _)) = (signed_in("admin"), invited("bo"))
    _ = worlds.secretly_either(
      owner: admin,
      outsiders: [bo, anonymous()],
      () => admin.post_call(Server.people.invite("Ann", "ann@example.com", :volunteer)),
      () => admin.post_call(Server.people.invite("Ann", "amy@example.com", :volunteer)),
    )
    try_awkward_writes(bo)
  })
}

test "only coordinators can tell what's in the log, or even how much" with scenarios {
  set_time_limit(5m)
  two_worlds.run(play, worlds => {
    site = new_site()
    (lena, max) = (site.leader("Lena", [site.saw], 1), site.leader("Max", [site.scaffold], 1))
    lena.check_out()
    (bo, bo_id) = invited("Bo")
    _ = bo.send(Server.passes.request(bo_id, site.scaffold))

    // A change that's undone leaves no trace but its entries.
    (one, two) =
      (Training { tool_ids: [site.saw], limit: 1 }, Training { tool_ids: [site.saw], limit: 2 })
    _ = worlds.secretly(owner: site.admin, outsiders: [max.client, bo, anonymous()], () => {
      _ = site.admin.send(Server.leaders.update(lena.id, Edit.of(one, two)))
      site.admin.post_call(Server.leaders.update(lena.id, Edit.of(two, one)))
    })

    today = Server.site_log.for_day(Clock.now() - 1h, Clock.now() + 1h)
    for client in [site.admin, max.client, bo, anonymous()] { _ = client.post_call(today) }
    for client in [max.client, bo, anonymous()] { try_awkward_writes(client) }
  })
}

// `two_worlds` can't make up arguments for these.
fn try_awkward_writes(outsider: TestClient) {
  _ = outsider.post_call(Server.day.close(Seen.of(List<Int>())))
  _ = outsider.post_call(Server.leaders.update("lena", Edit.of(Training {}, Training { limit: 1 })))
}

// List what a lower role may use after `except`, so that a route that's added later is refused too.
const only_for_admins = """
  /_calls/people/* except /_calls/people/list /_calls/people/invite /_calls/people/remove
  /_calls/people/set_disabled /_calls/people/add_walk_in
  """

// This is called for each of two users, on one server. If the test can't make an export work, it
// prints a line to add here, and a release waits for that.
fn set_up_users(name: Str) -> Customer {
  (user, signed_out, admin) = (joined(name), joined("old-{name}"), signed_in("admin"))
  expect signed_out.post("/_calls/sign_out", "").status() == 204
  ((clerk, _), (leaver, leaver_id)) =
    (invited("clerk-{name}", :coordinator), invited("left-{name}", :coordinator))
  work_a_day(admin, user, name)
  Customer {
    people: [user],
    staff: [copy admin, copy clerk],  // They may see every user's data.
    staff_only: [
      "/_calls/people/*", "/_calls/day/*", "/_calls/site_log/*", "/_calls/tools/*",
      "/_calls/leaders/*", "/_calls/areas/*", "/_calls/sight/*",
      "/_calls/closures/reopen", "/_calls/closures/preview_reopening",
    ],
    refused: [(signed_out, "/_calls/account/me"), (clerk, only_for_admins)],
    leavers: [(leaver, admin.new_call(Server.people.set_disabled(leaver_id, true)))],
  }
}

// Has someone lead for a while and then take a pass, so that each route has something to act on.
fn work_a_day(admin: TestClient, client: TestClient, name: Str) {
  worker = as_worker(client)
  tool_id = admin.send(Server.tools.add(ToolDetails { name: "{name}'s saw" }))

  // These may be refused, since the test adds areas too, and a site can only have 20.
  for place in ["yard", "roof"] { _ = admin.post_call(Server.areas.add("{name}'s {place}")) }

  area_ids = admin.send(Server.areas.list()).map(area => copy area.id)
  admin.send(Server.leaders.add(Training { tool_ids: [tool_id], limit: 1 }, worker.id))
  worker.check_in(at: area_ids[0])
  worker.move(area_ids[1])
  client.send(Server.closures.close(area_ids[1]))
  worker.check_out()
  number = client.send(Server.passes.request(worker.id, tool_id, area_ids[1]))
  _ = client.send(Server.board.preview_switch(number))
  worker.switch(number, tool_id, area_ids[0])
}
