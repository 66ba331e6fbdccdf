import server/saved_state
import ./roles { Role }
import ./state { UserName }

// One person's name on each side of a change. It's none where they aren't listed.
data Naming { was: UserName?, now: UserName? }

test "the log has every change of name, whoever makes it" (people: List<Naming>, caller: u8) {
  var before = State {}, after = State {}, expected = List<(Text, Text)>()
  for id, person in people {
    if person.was is some(was) { before.names.insert("{id}", was) }
    if person.now is some(now) { after.names.insert("{id}", now) }
    if (person.was, person.now) is (some(was), some(now)) and was != now {
      expected.push((Text(now), "Was {was}"))
    }
  }

  var tx = saved_state.fake_tx("{caller}", Moment.epoch(), Role.coordinator.rank())
  record(before, edit after, edit tx)
  entries = after.log.all().values().filter_map(stored => access.log_entry(tx.role, stored))
  expect entries.map(entry => (copy entry.person, copy entry.detail)).sorted() == expected.sorted()
  expect after.log_bytes == after.log.all().values().sum(stored => access.log_entry_bytes(stored))
}
