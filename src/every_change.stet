// The steps that end every change, whichever call or job makes it. So no mutation has to remember
// to raise an alarm, reshuffle or log.
import server/saved_state { Tx }
import ./alarms
import ./change_kind
import ./log_limit
import ./log_writer
import ./promises
import ./quota
import ./revisions
import ./state { State }
import ./supervision

pub fn finish(before: State, edit after: State, edit tx: Tx) {
  alarms.raise(before, edit after, tx)
  supervision.reshuffle(before, edit after, tx.now)
  spec reshuffled = after

  // The rest is bookkeeping. It comes last, so that it takes in what those two have done.
  revisions.count_change(before, edit after)
  log_writer.record(before, edit after, edit tx)

  // This goes by whether the log has grown, so it comes before the shrinking. A full log loses
  // about as many entries as it gains, and the change would then escape the daily limit.
  kind = change_kind.of(before, after)
  log_limit.shrink_to(edit after, log_limit.full_bytes)
  quota.count_change(edit after.tallies, edit tx, kind)

  // A server that's short of memory keeps a little back, which is enough for a small change.
  if kind is :winding_down { tx.allow_when_full() }

  proof promises.bookkeeping_spoils_no_crew(reshuffled, after)
}
