// A leader's own card, from which they check in, move and check out.
import icons { Icon }
import ../../src/board { Board, Leader }
import ./area_choice { CheckInOrMoveButton }
import ./board_facts { crew_of }
import ./check_out { CheckOutButton }
import ./pass_parts { placed }

pub view MyShift(site: Board, leader: Leader) {
  live watched = crew_of(site, leader)

  <section class="ticket shift" aria-label="Your shift">
    <header>
      <span class="tool-icon"><Icon name={icons.hard_hat}/></span>
      <strong>
        if leader.is_checked_in {
          {placed("You're checked in", leader.area)}
        } else {
          "You're checked out"
        }
      </strong>
    </header>
    if leader.is_checked_in {
      <div role="status">
        <h2>"Watching {@watched.size} of {leader.limit}"</h2>
        for pass in @watched {
          <p>
            <strong>{pass.holder}</strong>
            ": {placed(pass.tool, pass.area)}"
            if pass.moved_from is some(name) { ", from {name}" }
          </p>
        }
      </div>
      <CheckInOrMoveButton site={site} leader={leader}/>
      <CheckOutButton leader={leader}/>
    } else {
      <p>
        "Check in when you're ready to watch up to {leader.limit.with_noun("person", "people")}."
      </p>
      <CheckInOrMoveButton site={site} leader={leader}/>
    }
  </section>
}
