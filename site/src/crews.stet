// The leaders on the board, and whom each is watching.
import avatar { Avatar }
import icons { Icon }
import ../../src/board { Board, Leader }
import ./area_choice { CheckInOrMoveButton }
import ./board_facts { crew_of }
import ./check_out { CheckOutButton }
import ./pass_parts { EndButton, PassSummary }
import ./switching { SwitchOtherButton }

pub view Crews(site: Board) {
  live present = site.leaders.filter(leader => leader.is_checked_in)

  <section>
    <h2>"Crews"</h2>
    if @present.is_empty() {
      <p class="empty">"No leader is checked in, so no pass can be used."</p>
    }
    <div class="crews">
      for leader in @present { <Crew site={site} leader={leader}/> }
    </div>
  </section>
}

view Crew(site: Board, leader: Leader) {
  live watched = crew_of(site, leader)

  <article class="card crew" aria-label="{leader.name}'s crew">
    <header>
      <Avatar name={leader.name}/>
      <h3>{leader.name}</h3>
      if leader.may_check_in_or_out {
        <CheckOutButton leader={leader} class="small" aria-label="Check out {leader.name}"/>
      }
    </header>
    if leader.area is some(name) {
      <div class="crew-area">
        <Icon name={icons.map_pin}/>
        <p>{name}</p>
        if leader.may_check_in_or_out {
          <CheckInOrMoveButton
            site={site}
            leader={leader}
            class="small"
            aria-label="Move {leader.name}"
          />
        }
      </div>
    }
    <p class="crew-tools">{leader.tools.join(", ")}</p>
    <div class="load">
      <div class="places" aria-hidden="true">
        for place in 0..leader.limit { <span class.taken={place < @watched.size}></span> }
      </div>
      <p>"{@watched.size} of {leader.limit}"</p>
    </div>
    if @watched.is_empty() { <p class="muted">"Nobody to watch yet."</p> }
    <ul class="pass-list">
      for pass in @watched {
        <li>
          <PassSummary pass={pass}>
            if pass.moved_from is some(name) {
              <span class="badge primary">"Moved from {name}"</span>
            }
          </PassSummary>
          <SwitchOtherButton pass={pass}/>
          <EndButton pass={pass}/>
        </li>
      }
    </ul>
  </article>
}

pub view AwayLeaders(site: Board) {
  live away = site.leaders.filter(leader => not leader.is_checked_in)

  if not @away.is_empty() {
    <section class="away">
      <h2>"Leaders who are away"</h2>
      <ul class="list card">
        for leader in @away { <AwayLeader site={site} leader={leader}/> }
      </ul>
    </section>
  }
}

view AwayLeader(site: Board, leader: Leader) {
  live is_needed = site.tools.any(
    tool => leader.tools.has(tool.name)
      and tool.by_area.any(it => it.waiting > 0 and it.outlook != :area_closed)
  )

  <li>
    <div>
      <strong>{leader.name}</strong>
      if @is_needed { " " <span class="badge warning">"Needed"</span> }
      <small>{leader.tools.join(", ")}</small>
    </div>
    if leader.may_check_in_or_out {
      <CheckInOrMoveButton
        site={site}
        leader={leader}
        class="small"
        aria-label="Check in {leader.name}"
      />
    }
  </li>
}
