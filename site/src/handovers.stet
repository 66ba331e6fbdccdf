// Whom a check-out, a move or a reopening would stop or hand over.
import ../../src/forecast { Handover }
import ./pass_parts { placed }

pub view Handovers(handovers: List<Handover>) {
  if handovers.is_empty() { <p>"Nobody has to stop or move."</p> }
  <ul class="list handovers">
    for handover in handovers.sorted_by(it => it.next_leader is not none) {
      <li>
        <div>
          <strong>{handover.holder}</strong><small>{placed(handover.tool, handover.area)}</small>
        </div>
        match handover.next_leader {
          some(name) => <span class="badge primary">"Moves to {name}"</span>
          none => <span class="badge danger">"Has to stop"</span>
        }
      </li>
    }
  </ul>
}
