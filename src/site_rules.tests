// No change can break rules 1 to 3, since each is reshuffled before it's checked. But a start
// checks the rows as it finds them. So here a careless release saves bad crews, and the real one is
// started on them.
import server/rules
import server/saved_state
import server/scenarios { anonymous, run_command, start }
import server/store
import ./main { play_after }
import ./state { Leader, Pass, PassIndexes, PassStatus, Shift, ShiftIndexes, Tool, UserName }

with scenarios

// This has State's tables, and neither its reshuffle nor its rules.
type CarelessState {
  names: store.Table<Text, UserName> = store.Table(),
  tools: store.Table<Text, Tool> = store.Table(),
  leaders: store.Table<Text, Leader> = store.Table(),
  shifts: store.Table<Text, Shift, store.InMemory, ShiftIndexes> = store.Table(),
  passes: store.Table<Int, Pass, store.InMemory, PassIndexes> = store.Table(),
  last_pass_number: Int = 0,
}

CarelessState is store.Tables

CarelessState is saved_state.Stored {
  fn rules(_before: CarelessState, _after: CarelessState, edit _tx: saved_state.Tx) {}
}

// Lena and Max may each watch one person with a saw, and only Lena is checked in. Each status is
// that of a pass for a saw.
fn save_carelessly(line: [PassStatus]) {
  database = saved_state.Database<CarelessState>.new()
  with saved_state.Store = database.open() {
    database.change(rules.no_caller(), (site, tx) => {
      site.tools.insert("saw", Tool { name: "Saw", kind: :saw })
      for id in ["lena", "max"] {
        site.names.insert(id, "Someone")
        site.leaders.insert(id, Leader { tool_ids: ["saw"], limit: 1 })
      }

      site.shifts.insert("lena", Shift { started: tx.now })
      for status in line {
        (number, holder_id) = (site.last_pass_number + 1, tx.new_id())
        site.names.insert(holder_id, "Someone")
        site.passes.insert(number, Pass { holder_id, tool_id: "saw", requested: tx.now, status })
        site.last_pass_number = number
      }
    })

    database.close()
  }
}

test "the server starts on sound crews that another release saved" {
  play_after(
    () => save_carelessly([:covered("lena"), :paused]),
    () => {
      start([])
      expect anonymous().get("/healthz").status() == 200
    },
  )
}

fn expect_no_start(line: [PassStatus], rule: Str) {
  play_after(
    () => save_carelessly(line),
    () => {
      attempt = run_command("")
      expect attempt.exit_code == 2
      expect attempt.stderr.contains("the saved rows break its invariant \"{rule}\"")
    },
  )
}

test "it won't start on a crew that's over its limit" {
  expect_no_start(
    [:covered("lena"), :covered("lena")],
    "no leader watches more people than their limit",
  )
}

test "it won't start on a crew whose leader is away" {
  expect_no_start(
    [:covered("max")],
    "a pass is only covered in an open area, by a qualified leader who is in sight",
  )
}

test "it won't start on a line that's covered out of order" {
  expect_no_start([:paused, :covered("lena")], "passes are covered in the order requested")
}
