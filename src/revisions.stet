// Replies can reach a page out of order. So each has a count of the changes behind it, by which the
// page tells which is newer. The counts are saved, so they go on rising after a restart.
import ./state { State }

pub fn count_change(before: State, edit after: State) {
  claim identical(after, State {
    ..old after,
    board_revision: after.board_revision,
    own_revisions: after.own_revisions,
  })

  affected = with_changed_pass(before, after)
  if not affected.is_empty() { after.board_revision += 1 }
  for id in Set.of(affected + with_changed_alarm(before, after)) {
    if after.names.has(id) { after.own_revisions.put(id, after.revision_for(id) + 1) }
  }
}

fn with_changed_pass(before: State, after: State) -> List<Text> {
  var ids = List<Text>()
  _ = after.passes.all_changes(before.passes, (_, was, now) => {
    if (now?.holder_id else was?.holder_id) is some(id) { ids.push(id) }
    true
  })

  ids
}

fn with_changed_alarm(before: State, after: State) -> List<Text> {
  var ids = List<Text>()
  _ = after.alarms.all_changes(before.alarms, (id, _, _) => {
    ids.push(id)
    true
  })

  ids
}
