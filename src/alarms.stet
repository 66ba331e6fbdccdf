// A pass that ends leaves the board at once. If its holder may not know, and may still be working,
// an alarm tells them.
import server/saved_state { Tx }
import server/store
import ./state { Pass, State }

pub data Alarm { pass_number: Int, raised: Moment }

pub fn Alarm.ends(self) -> Moment { @raised + 1h }

pub data AlarmIndexes { ends: store.Due }

pub AlarmIndexes is store.Indexes<Text, Alarm> {
  fn add_keys(edit self, _id: Text, alarm: Alarm) { @ends.add(alarm.ends()) }
}

pub fn raise(before: State, edit after: State, tx: Tx) {
  claim identical(after, State { ..old after, alarms: after.alarms })
  claim every id: Text {
    identical(after.alarms.row(id), (old after).alarms.row(id))
      or after.alarms.row(id)?.raised == tx.now
  }

  claim every number: Int {
    if before.passes.row(number) is some(pass)
        and after.passes.row(number) is none
        and needs_alarm(pass, tx.user_id) {
      after.alarms.row(pass.holder_id)?.raised == tx.now
    }
  }

  held = before.passes.all().to_list()
  for done, (number, pass) in held {
    invariant every at in 0..done {
      if after.passes.row(held[at].0) is none and needs_alarm(held[at].1, tx.user_id) {
        after.alarms.row(held[at].1.holder_id)?.raised == tx.now
      }
    }

    if not after.passes.has(number) and needs_alarm(pass, tx.user_id) {
      after.alarms.put(pass.holder_id, Alarm { pass_number: number, raised: tx.now })
    }
  }
}

// `ended_by` is "" for the clock, which only ends a pass that's long out of use.
fn needs_alarm(pass: Pass, ended_by: Str) -> Bool {
  pass.status is not :paused and ended_by != pass.holder_id and ended_by != ""
}
