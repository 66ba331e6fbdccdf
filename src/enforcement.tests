// These tests break each rule on purpose. The mutations never do, so nothing else would notice if a
// rule were weakened or removed.
import ./old_data { entry_about }

// Lena and Max may each watch one person with a saw, and only Lena is checked in. She is watching
// Ann, who has pass 2, while Bo, with pass 3, has been told to stop. Cy's pass has just been ended.
fn sample_site() -> State {
  var site = State {}
  site.tools.insert("saw", Tool { name: "Saw", kind: :saw })
  site.tools.insert("drill", Tool { name: "Drill", kind: :drill })
  for id in ["ann", "bo", "cy", "lena", "max"] { site.names.insert(id, "Someone") }
  for id in ["lena", "max"] {
    site.leaders.insert(id, Leader { tool_ids: ["saw"], limit: 1 })
  }

  site.areas["roof"] = Area { name: "Roof" }
  site.shifts.insert("lena", new_shift)
  site.passes.insert(2, pass_for("ann", status: :covered("lena")))
  site.passes.insert(3, pass_for("bo", status: :must_stop))
  site.last_pass_number = 3
  site.alarms.insert("cy", Alarm { pass_number: 1, raised: Moment.epoch() })
  for id in ["1", "2"] { site.log.insert((Moment.epoch(), id), entry_about("Lena")) }

  site
}

const new_shift = Shift { started: Moment.epoch() }

fn pass_for(holder_id: Str, tool_id: Str = "saw", status: PassStatus = :paused) -> Pass {
  Pass { holder_id, tool_id, requested: Moment.epoch(), status }
}

fn join_line(edit site: State, holder_id: Str) {
  site.last_pass_number = 4
  site.passes.insert(4, pass_for(holder_id))
}

// Returns the rule that stops `user_id` from making this edit to the sample. Cora is a coordinator.
fn broken_rule(user_id: Str, later: Duration = 0s, make_edit: fn(edit State)) -> Text? {
  role: Role = if user_id == "cora" { :coordinator } else { :volunteer }
  before = sample_site()
  var after = copy before, tx = saved_state.fake_tx(user_id, Moment.epoch() + later, role.rank())
  make_edit(edit after)
  saved_state.run_rules(before, after, edit tx)
  tx.broken_rule.map(rule => "{rule.text()}")
}

test "only a coordinator sets someone else's name" {
  expect broken_rule(each("ann", "cora"), site => site.names.put("ann", "Annie")) is none
  expect broken_rule("bo", site => site.names.put("ann", "Annie"))
    == "only a coordinator sets someone else's name"
}

test "nobody takes another listed person's name" {
  id = each("ann", "new")
  expect broken_rule("cora", site => site.names.put(id, "Someone else")) is none
  expect broken_rule("cora", site => site.names.put(id, " SOMEONE "))
    == "nobody takes another listed person's name"
}

test "only a coordinator changes the tools or the leaders" {
  rule = "only a coordinator changes the tools or the leaders"
  (id, leader) = (each("max", "cy"), Leader { tool_ids: ["drill"], limit: 9 })
  expect broken_rule("cora", site => site.leaders.put(id, leader)) is none
  expect broken_rule(id, site => site.leaders.put(id, leader)) == rule
  expect broken_rule("cora", site => site.tools.remove("drill")) is none
  expect broken_rule("lena", site => site.tools.remove("drill")) == rule
}

const rule_for_areas = "only a coordinator changes the areas, but a checked-in leader may close one"

test "only a checked-in leader or a coordinator closes an area, and only a coordinator reopens it" {
  closed = Area { name: "Roof", is_closed: true, close_count: 1 }
  expect broken_rule(each("lena", "cora"), site => { site.areas["roof"] = closed }) is none
  expect broken_rule(each("max", "ann"), site => { site.areas["roof"] = closed }) == rule_for_areas

  var before = sample_site()
  before.areas["roof"] = closed
  var after = copy before
  after.areas["roof"] = Area { ..closed, is_closed: false, close_count: each(1, 2) }
  tx = saved_state.fake_tx("lena", Moment.epoch())
  expect not change_rules.at_most_closes_areas(before, after, tx)
}

test "only a coordinator changes the areas" {
  id = each(first_area_id, "attic")
  expect broken_rule("cora", site => { site.areas[id] = Area { name: "Attic" } }) is none
  expect broken_rule("lena", site => { site.areas[id] = Area { name: "Attic" } }) == rule_for_areas
}

test "only a coordinator changes what's in sight" {
  (key, clear) = (sightline_key(first_area_id, "attic"), Sightline { is_clear: true })
  expect broken_rule("cora", site => site.sightlines.put(key, clear)) is none
  expect broken_rule("lena", site => site.sightlines.put(key, clear)) == rule_for_areas
}

test "a site has no more than 20 areas" {
  count = each(20, 21)
  broken = broken_rule("cora", site => {
    while site.areas.size < count { site.areas["{site.areas.size}"] = Area { name: "Plot" } }
  })

  expect broken == if count == 20 { none } else { some("a site has from 1 to 20 areas") }
}

test "only a coordinator checks someone else in or out, until their day is over" {
  rule = "only a coordinator checks someone else in or out, or moves them"
  expect broken_rule(each("lena", "cora"), check_lena_out) is none
  expect broken_rule(each("max", ""), later: 11h, check_lena_out) == rule
  expect broken_rule("", later: 12h, check_lena_out) is none
  expect broken_rule("lena", site => site.shifts.put("max", new_shift)) == rule

  moved = Shift { ..new_shift, area_id: "roof" }
  expect broken_rule(each("lena", "cora"), site => site.shifts.put("lena", moved)) is none
  expect broken_rule("max", site => site.shifts.put("lena", moved)) == rule
}

test "a shift's 12 hours don't restart" {
  restarted = Shift { started: Moment.epoch() + 1h }
  expect broken_rule(each("lena", "cora"), site => site.shifts.put("lena", restarted))
    == "a shift's 12 hours don't restart"
}

fn check_lena_out(edit site: State) {
  site.shifts.remove("lena")
  site.passes.put(2, pass_for("ann", status: :must_stop))
}

test "nobody meddles with someone else's pass" {
  rule = "nobody meddles with someone else's pass"
  expect broken_rule(each("cy", "cora"), site => join_line(edit site, "cy")) is none
  expect broken_rule("lena", site => join_line(edit site, "cy")) == rule
  expect broken_rule(each("bo", "cora"), site => site.passes.remove(3)) is none
  expect broken_rule(each("ann", "lena", ""), later: 11h, site => site.passes.remove(3)) == rule
  expect broken_rule("", later: 12h, site => site.passes.remove(3)) is none
}

test "whoever loses their cover is told to stop, even by a coordinator's change" {
  expect broken_rule(each("lena", "cora"), site => {
    site.shifts.remove("lena")
    site.passes.put(2, pass_for("ann", status: :paused))
  }) == "whoever loses their cover is told to stop"
}

test "nobody who is working leaves the board unnoticed, however old their pass is" {
  expect broken_rule(each("ann", "lena", "cora"), site => site.passes.remove(2)) is none
  expect broken_rule(each("max", ""), later: 100h, site => site.passes.remove(2)) is not none
}

// A change raises its alarms before the rules see it, so this goes straight to the rule.
test "whoever has their pass ended for them is told" {
  (before, tx) = (sample_site(), saved_state.fake_tx("cora", Moment.epoch()))
  var after = copy before
  after.passes.remove(each(2, 3))
  expect not change_rules.alerts_whoever_loses_pass(before, after, tx)
  alarms.raise(before, edit after, tx)
  expect change_rules.alerts_whoever_loses_pass(before, after, tx)
}

test "nobody silences someone else's alarm, until they have a new pass or an hour has gone by" {
  rule = "nobody silences someone else's alarm"
  expect broken_rule("cy", site => site.alarms.remove("cy")) is none
  expect broken_rule(each("cora", ""), later: 59m, site => site.alarms.remove("cy")) == rule
  expect broken_rule("", later: 1h, site => site.alarms.remove("cy")) is none
  expect broken_rule("cora", site => {
    join_line(edit site, "cy")
    site.alarms.remove("cy")
  }) is none
}

test "a volunteer can't say that another's tool is down" {
  rule = "a volunteer can't say that another's tool is down"
  expect broken_rule(each("bo", "max", "cora"), site => site.passes.put(3, pass_for("bo"))) is none
  expect broken_rule("ann", site => site.passes.put(3, pass_for("bo"))) == rule
}

test "nobody under Tools down is switched, even by a coordinator" {
  expect broken_rule(each("bo", "cora"), site => {
    site.passes.remove(3)
    join_line(edit site, "bo")
  }) == "nobody under Tools down is switched"
}

test "the leader who is watching a pass may end it, but not switch it" {
  actor = each("ann", "cora", "lena")
  broken = broken_rule(actor, site => {
    site.passes.remove(2)
    join_line(edit site, "ann")
  })

  expect broken
    == if actor == "lena" { some("nobody meddles with someone else's pass") } else { none }
}

test "nobody jumps the line, even with a coordinator's help" {
  rule = "nobody jumps the line"
  expect broken_rule("cora", site => site.passes.put(each(1, 3), pass_for("cy"))) == rule
  expect broken_rule("cora", site => site.passes.put(3, pass_for("bo", "drill"))) == rule
  redated = Pass { ..pass_for("bo"), requested: Moment.epoch() + 1h }
  expect broken_rule("cora", site => site.passes.put(3, redated)) == rule
  on_roof = Pass { ..pass_for("bo"), area_id: "roof" }
  expect broken_rule("cora", site => site.passes.put(3, on_roof)) == rule
  expect broken_rule("cora", site => { site.last_pass_number = 0 }) == rule
}

test "the log only loses its oldest entries, to make room" {
  rule = "the log only loses its oldest entries, to make room"
  (oldest, newest): (LogKey, LogKey) = ((Moment.epoch(), "1"), (Moment.epoch(), "2"))
  (full, any_size) = (80_000_000, each(79_999_999, 80_000_000))
  expect broken_leaving(full, site => site.log.remove(oldest)) is none
  expect broken_leaving(full - 1, site => site.log.remove(oldest)) == rule
  expect broken_leaving(any_size, site => site.log.remove(newest)) == rule
  expect broken_leaving(any_size, site => site.log.put(oldest, entry_about("Max"))) == rule
}

fn broken_leaving(log_bytes: Int, make_edit: fn(edit State)) -> Text? {
  broken_rule("cora", site => {
    make_edit(edit site)
    site.log_bytes = log_bytes
  })
}

test "a leader who is checked in holds no pass" {
  expect broken_rule("lena", site => join_line(edit site, "lena"))
    == "a leader who is checked in holds no pass"
}

test "whatever a row refers to exists" {
  rule = "whatever a row refers to exists"
  expect broken_rule("cora", site => site.tools.remove("saw")) == rule
  expect broken_rule("cora", site => { _ = site.areas.swap_remove(first_area_id) }) == rule
  expect broken_rule("cora", site => site.shifts.put("max", Shift {
    ..new_shift,
    area_id: "attic",
  })) == rule

  expect broken_rule("cora", site => site.names.remove(each("bo", "max"))) == rule
  expect broken_rule("cora", site => site.leaders.put("max", Leader {
    tool_ids: ["axe"],
    limit: 1,
  })) == rule
}

// ## The rules about supervision
// A change is reshuffled before the rules see it, which would mend these edits. So they're given
// straight to each rule, as if the reshuffle had a bug. site_rules.tests shows that the server
// applies them.

test "no leader watches more people than their limit" {
  var site = sample_site()
  expect site_rules.are_within_limits(site)
  site.passes.put(3, pass_for("bo", status: :covered("lena")))
  expect not site_rules.are_within_limits(site)
}

test "a pass is only covered by a qualified leader who is checked in" {
  var site = sample_site()
  expect site_rules.are_watchers_qualified(site)
  (tool_id, leader_id) = each(("drill", "lena"), ("saw", "max"), ("saw", "bo"))
  site.passes.put(2, pass_for("ann", tool_id, :covered(leader_id)))
  expect not site_rules.are_watchers_qualified(site)
}

test "a pass is only covered if its area is open, from there or from one in sight of it" {
  var site = sample_site()
  site.areas["porch"] = Area { name: "Porch" }
  site.shifts.put("lena", Shift { ..new_shift, area_id: "roof" })
  for id in [first_area_id, "roof"] {
    site.sightlines.put(sightline_key("porch", id), Sightline { is_clear: true })
  }

  expect not site_rules.are_watchers_qualified(site)
  site.shifts.put("lena", Shift { ..new_shift, area_id: "porch" })
  expect site_rules.are_watchers_qualified(site)
  site.areas[first_area_id] = Area { name: "Main site", is_closed: true }
  expect not site_rules.are_watchers_qualified(site)
}

test "a pass isn't left paused when a leader in sight has room, though another area has none" {
  var site = sample_site()
  site.shifts.insert("max", Shift { ..new_shift, area_id: "roof" })
  expect order_check.are_covered_in_order(site)
  site.passes.insert(4, Pass { ..pass_for("cy"), area_id: "roof" })
  expect not order_check.are_covered_in_order(site)
}

test "a pass isn't paused needlessly, or for a later one" {
  var site = sample_site()
  expect order_check.are_covered_in_order(site)
  site.passes.put(2, pass_for("ann"))
  site.passes.put(3, pass_for("bo", status: each(:paused, :covered("lena"))))
  expect not order_check.are_covered_in_order(site)
}

test "a pass isn't left paused when moving someone would make room for it" {
  var site = sample_site()
  site.leaders.put("lena", Leader { tool_ids: ["saw", "drill"], limit: 1 })
  site.passes.put(3, pass_for("bo", "drill"))
  expect order_check.are_covered_in_order(site)
  site.shifts.insert("max", new_shift)
  expect not order_check.are_covered_in_order(site)
}
