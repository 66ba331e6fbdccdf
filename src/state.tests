// These tests break each rule on purpose. The mutations never do, so nothing else would notice if a
// rule were weakened or removed.

fn sample_site() -> State {
  var site = State {}
  site.tools.insert("saw", Tool { name: "Saw", kind: :saw })
  site
}

// Returns the rule that stops `user_id` from making this edit to the sample. Cora is a coordinator.
fn broken_rule(user_id: Str, make_edit: fn(edit State)) -> Text? {
  role: Role = if user_id == "cora" { :coordinator } else { :volunteer }
  before = sample_site()
  var after = copy before, tx = saved_state.fake_tx(user_id, Moment.epoch(), role.rank())
  make_edit(edit after)
  saved_state.run_rules(before, after, edit tx)
  tx.broken_rule.map(rule => "{rule.text()}")
}

test "only a coordinator sets someone else's name" {
  expect broken_rule(each("ann", "cora"), site => site.names.put("ann", "Annie")) is none
  expect broken_rule("bo", site => site.names.put("ann", "Annie"))
    == "only a coordinator sets someone else's name"
}

test "only a coordinator changes the tools" {
  (id, drill) = (each("saw", "drill"), Tool { name: "Drill", kind: :drill })
  expect broken_rule("cora", site => site.tools.put(id, drill)) is none
  expect broken_rule("ann", site => site.tools.put(id, drill))
    == "only a coordinator changes the tools"
}
