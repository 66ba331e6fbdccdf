// Plays random days through the server, and compares the board with a model that does no matching.
import random
import server/scenarios { TestClient }
import ./account { signed_in }
import ./board { Board }
import ./leaders { Training }
import ./main { play }
import ./passes
import ./people
import ./shifts
import ./tools

// By Hall's theorem, some passes can all be covered just if no set of tools has more of them than
// there are places with its leaders.
fn can_cover(now: Board, wanted: [Text]) -> Bool {
  var tool_sets: List<List<Text>> = [[]]
  for tool in now.tools { tool_sets += tool_sets.map(set => set + [copy tool.name]) }

  tool_sets.all(set => {
    able =
      now.leaders.filter(leader => leader.is_checked_in and leader.tools.any(tool => set.has(tool)))
    wanted.count(tool => set.has(tool)) <= able.sum(leader => leader.limit)
  })
}

fn expect_safe_and_fair(now: Board) {
  var covered = List<Text>()
  for pass in now.passes {
    expect (pass.status is :covered(_)) == can_cover(now, covered + [copy pass.tool])
    if pass.status is :covered(_) { covered.push(pass.tool) }
  }

  for leader in now.leaders {
    watched = now.passes.filter(pass => pass.status == :covered(leader.id))
    expect watched.size <= (if leader.is_checked_in { leader.limit } else { 0 })
    expect watched.all(pass => leader.tools.has(pass.tool))
  }
}

fn take_random_step(desk: TestClient, now: Board, step: Int, edit dice: random.Rng) {
  if dice.below(2) == 0 {
    leader = now.leaders[dice.below(now.leaders.size)]
    desk.send(
      if leader.is_checked_in {
        Server.shifts.check_out(leader.id)
      } else {
        Server.shifts.check_in(leader.id)
      }
    )
  } else if now.passes.get(dice.below(14)) is some(pass) {
    desk.send(Server.passes.end(pass.number))
  } else {
    person_id = desk.send(Server.people.add_walk_in("Volunteer {step}"))
    _ = desk.send(Server.passes.request(person_id, now.tools[dice.below(now.tools.size)].id))
  }
}

test "all day the board is safe and fair, and nobody loses cover untold" with scenarios {
  set_time_limit(2m)
  seed: u64 = each(1, 2, 3, 4)
  play(() => {
    var dice = random.new(seed)
    desk = signed_in("admin")
    desk.send(Server.tools.add_usual())
    all_tools = desk.send(Server.tools.list())
    for number in 0..5 {
      tool_ids = List.filled_by(3, _ => copy all_tools[dice.below(all_tools.size)].id)
      person_id = desk.send(Server.people.add_walk_in("Leader {number}"))
      desk.send(Server.leaders.add(Training { tool_ids, limit: 1 + dice.below(2) }, person_id))
    }

    for step in 0..80 {
      before = desk.send(Server.board.current())
      take_random_step(desk, before, step, edit dice)
      after = desk.send(Server.board.current())
      expect_safe_and_fair(after)
      for was in before.passes.filter(pass => pass.status != :paused) {
        expect not after.passes.any(pass => pass.number == was.number and pass.status is :paused)
      }
    }
  })
}
