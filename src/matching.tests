import random

fn leader(tools: Str, limit: Size, area: Str = "yard") -> Leader {
  Leader { tools: tools.words().list().map(tool => Text(tool)), areas: [area], limit }
}

fn pass(tool: Str, had: Size? = none, area: Str = "yard") -> Pass {
  Pass { tool, area, leader: had }
}

// Writes a plan as one character for each pass: its leader, or a dash if it's paused.
fn shown(plan: [Size?]) -> Text {
  plan.map(watcher => watcher.map(at => "{at}") else "-").join("")
}

expect shown(cover([], [pass("saw")])) == "-"
expect shown(cover([leader("saw", 2)], [])) == ""

test "the earliest passes are covered, and one that can't be holds nobody up" {
  passes = [pass("drill"), pass("saw"), pass("saw"), pass("saw")]
  expect shown(cover([leader("saw", 2)], passes)) == "-00-"
}

test "people move along a chain of leaders to make room" {
  leaders = [leader("saw drill", 1), leader("drill ladder", 1), leader("ladder", 1)]
  expect shown(cover(leaders, [pass("drill", 0), pass("ladder", 1), pass("saw")])) == "120"
}

test "an earlier pass that has lost its leader displaces the latest one in its way" {
  passes = [pass("saw"), pass("drill", 0), pass("drill", 0)]
  expect shown(cover([leader("saw drill", 2)], passes)) == "00-"
}

test "a new pass goes to the leader with the most room, and nobody moves just to even things out" {
  passes = [pass("saw", 0), pass("saw", 0), pass("saw")]
  expect shown(cover([leader("saw", 3), leader("saw", 3)], passes)) == "001"
}

// ## Against a model that tries every plan

fn every_safe_plan(leaders: [Leader], passes: [Pass]) -> List<List<Size?>> {
  var plans: List<List<Size?>> = [[]]
  for wanted in passes {
    var longer = List<List<Size?>>()
    for plan in plans {
      longer.push(plan + [none])
      for at, candidate in leaders {
        has_room = plan.count(watcher => watcher == some(at)) < candidate.limit
        is_able = candidate.tools.has(wanted.tool) and candidate.areas.has(wanted.area)
        if has_room and is_able { longer.push(plan + [some(at)]) }
      }
    }

    plans = longer
  }

  plans
}

// A lower score is better. It puts covering early passes first, and then moving few people.
fn score(passes: [Pass], plan: [Size?]) -> (List<Bool>, Int) {
  var moves = 0
  for at, watcher in plan {
    if watcher is not none and passes[at].leader is not none and watcher != passes[at].leader {
      moves += 1
    }
  }

  (plan.map(watcher => watcher is none), moves)
}

const tool_names: List<Text> = ["saw", "drill", "ladder", "nailer"]
const area_names: List<Text> = ["yard", "porch"]

fn random_site(edit dice: random.Rng) -> (List<Leader>, List<Pass>) {
  var leaders = List<Leader>(), passes = List<Pass>()
  area_count = 1 + dice.below(2)
  for _ in 0..=dice.below(4) {
    var tools = List<Text>()
    for name in tool_names {
      if dice.below(2) == 0 { tools.push(name) }
    }

    var areas = copy area_names
    if area_count > 1 and dice.below(2) == 0 { _ = areas.remove(dice.below(2)) }
    leaders.push(Leader { tools, areas, limit: 1 + dice.below(2) })
  }

  for _ in 0..dice.below(8) {
    had = dice.below(leaders.size + 1)
    (tool, area) = (tool_names[dice.below(4)], area_names[dice.below(area_count)])
    passes.push(pass(tool, had: if had < leaders.size { Size(had) } else { none }, area: area))
  }

  (leaders, passes)
}

test "no safe plan covers earlier passes, or covers the same ones with fewer moves" (seed: u64) {
  set_time_limit(2m)
  var dice = random.new(seed)
  for _ in 0..10 {
    (leaders, passes) = random_site(edit dice)
    (plan, candidates) = (cover(leaders, passes), every_safe_plan(leaders, passes))
    expect candidates.has(plan)
    expect score(passes, plan) == candidates.map(other => score(passes, other)).min()
  }
}

test "a request, a return or a check-in stops nobody, and room is foretold rightly" (seed: u64) {
  var dice = random.new(seed)
  (leaders, unsettled) = random_site(edit dice)
  plan = cover(leaders, unsettled)
  passes = List.filled_by(plan.size, at => Pass { ..unsettled[at], leader: plan[at] })
  expect cover(leaders, passes) == plan

  with_room = leaders_with_room(leaders, passes)
  for wanted in tool_names.flat_map(tool => area_names.map(area => pass(tool, area: area))) {
    after_request = cover(leaders, passes + [copy wanted])
    expect stops_nobody(plan, after_request)
    expect with_room.any(it => it.may_watch(wanted)) == (after_request[plan.size] is not none)
    expect stops_nobody(plan, cover(leaders + [leader(wanted.tool, 1, area: wanted.area)], passes))
  }

  for returned in 0..passes.size {
    var rest = copy passes
    _ = rest.remove(returned)
    expect stops_nobody(rest.map(other => other.leader), cover(leaders, rest))
  }
}

fn stops_nobody(before: [Size?], after: [Size?]) -> Bool {
  for at, watcher in before {
    if watcher is not none and after[at] is none { return false }
  }

  true
}
