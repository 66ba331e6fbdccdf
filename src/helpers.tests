// A small site for scenes to start from.
import calls { Edit }
import server/scenarios { TestClient }
import ./account { Me, joined, signed_in }
import ./areas
import ./board
import ./leaders { Training }
import ./passes
import ./shifts
import ./sight
import ./site_log
import ./state
import ./tools { ToolDetails }

pub data Worker { client: TestClient, id: Text }
pub data Site { admin: TestClient, saw: Text, scaffold: Text }

pub fn new_site() -> Site {
  admin = signed_in("admin")
  saw = admin.send(Server.tools.add(ToolDetails { name: "Saw" }))
  scaffold = admin.send(Server.tools.add(ToolDetails { name: "Scaffold", kind: :height }))
  Site { admin, saw, scaffold }
}

pub data House { yard: Text, porch: Text, roof: Text }

// Porch is in sight of each of the others, and Yard and Roof aren't in sight of each other.
pub fn Site.lay_out_house(self) -> House {
  yard = Text(state.first_area_id)
  _ = @admin.send(Server.areas.rename(yard, Edit.of("Main site", "Yard")))
  (porch, roof) = (@admin.send(Server.areas.add("Porch")), @admin.send(Server.areas.add("Roof")))
  for other in [yard, roof] { @admin.send(Server.sight.mark_clear(porch, other, 0)) }

  House { yard, porch, roof }
}

pub fn as_worker(client: TestClient) -> Worker {
  Worker { id: client.send(Server.account.me()).id, client }
}

pub fn volunteer(name: Str) -> Worker { as_worker(joined(name)) }

// Returns a new leader who hasn't checked in.
pub fn Site.away_leader(self, name: Str, tool_ids: List<Text>, limit: Int) -> Worker {
  leader = volunteer(name)
  @admin.send(Server.leaders.add(Training { tool_ids, limit }, leader.id))
  leader
}

// Returns a new leader who has checked in.
pub fn Site.leader(self, name: Str, tool_ids: List<Text>, limit: Int, at: Text? = none) -> Worker {
  leader = @away_leader(name, tool_ids, limit)
  leader.check_in(at: at)
  leader
}

// Returns a new volunteer who has requested a pass.
pub fn holder(name: Str, tool_id: Str, at: Text? = none) -> Worker {
  worker = volunteer(name)
  worker.request(tool_id, at: at)
  worker
}

// Ann works on Saw #1 with Lena, who has room for two more and may supervise Scaffold too.
pub fn lena_and_ann() -> (Site, Worker, Worker) {
  site = new_site()
  lena = site.leader("Lena", [site.saw, site.scaffold], 3)
  ann = holder("Ann", site.saw)
  (site, lena, ann)
}

// Lena watches Bo and Cy, and Max has taken Ann from her to make room. Di waits for the scaffold,
// and Noor is away.
pub fn busy_site() -> Site {
  site = new_site()
  site.leader("Noor", [site.scaffold], 4).check_out()
  _ = site.leader("Lena", [site.saw, site.scaffold], 2)
  _ = (holder("Ann", site.saw), holder("Bo", site.scaffold), site.leader("Max", [site.saw], 5))
  _ = (holder("Cy", site.scaffold), holder("Di", site.scaffold))
  site
}

pub fn Worker.me(self) -> Me { @client.send(Server.account.me()) }

// The number of the pass that they have an alarm for.
pub fn Worker.ended_pass(self) -> Int? { @me().ended_pass }

pub fn Worker.check_in(self, at: Text? = none) {
  shown = @client.send(Server.board.current())
  last_check_out = shown.leaders.first_where(leader => leader.id == @id)?.last_check_out
  @client.send(Server.shifts.check_in(@id, last_check_out, at))
}

pub fn Worker.post(self) -> shifts.Post {
  shown = @client.send(Server.board.current())
  copy shown.leaders.first_where(leader => leader.id == @id)?.post else panic("not checked in")
}

pub fn Worker.move(self, area_id: Str) { @client.send(Server.shifts.move(@id, @post(), area_id)) }
pub fn Worker.check_out(self) { @client.send(Server.shifts.check_out(@id)) }

pub fn Worker.request(self, tool_id: Str, at: Text? = none) {
  _ = @client.send(Server.passes.request(@id, tool_id, at))
}

pub fn Worker.switch(self, number: Int, tool_id: Str, area_id: Str) {
  @client.send(Server.passes.switch(number, tool_id, area_id))
}

pub fn Worker.end_pass(self, number: Int) { @client.send(Server.passes.end(number)) }

// The admin ends it.
pub fn Site.end_pass(self, number: Int) { @admin.send(Server.passes.end(number)) }

pub fn Worker.confirm_tool_down(self, number: Int) {
  shown = @client.send(Server.board.current())
  last_stopped = shown.passes.first_where(pass => pass.number == number)?.last_stopped
  @client.send(Server.passes.confirm_tool_down(number, last_stopped))
}

// The open passes in order, as in "Ann with Lena, Bo paused".
pub fn Site.line(self) -> Text {
  now = @admin.send(Server.board.current())
  names = Map.of(now.leaders, leader => (copy leader.id, copy leader.name))
  described = now.passes.map(pass => match pass.status {
    :covered(id) => "{pass.holder} with {names.get(id) else "nobody"}"
    :must_stop => "{pass.holder} must stop"
    :paused => "{pass.holder} paused"
  })

  described.join(", ")
}

// What each open pass is for, in order, as in "Saw at Yard #1".
pub fn Site.work(self) -> List<Text> {
  now = @admin.send(Server.board.current())
  names = Map.of(now.areas, area => (copy area.id, copy area.name))
  now.passes.map(pass => "{pass.tool} at {names[pass.area_id]} #{pass.number}")
}

// The last hour's entries, oldest first, as in "Ann / Requested / Yard: Saw #1".
pub fn Site.log(self) -> List<Text> {
  part = @admin.send(Server.site_log.for_day(Clock.now() - 1h, Clock.now() + 1h))
  part.entries.reversed().map(entry => "{entry.person} / {entry.event} / {entry.detail}")
}
