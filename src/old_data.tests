// Saves rows for `play_after`, as the release did that had no areas, no limit on its log, and took
// any name.
import server/members
import server/private_rows { Private }
import server/rules
import server/saved_state
import server/store
import ./access
import ./roles { Role }
import ./state { Leader, LogEntry, LogKey, PassStatus, Tool, UserName }

data OldShift { started: Moment }
data OldPass { holder_id: Text, tool_id: Text, requested: Moment, status: PassStatus }

data OldState {
  names: store.Table<Text, UserName> = store.Table(),
  tools: store.Table<Text, Tool> = store.Table(),
  leaders: store.Table<Text, Leader> = store.Table(),
  shifts: store.Table<Text, OldShift> = store.Table(),
  passes: store.Table<Int, OldPass> = store.Table(),
  last_pass_number: Int = 0,
  log: store.Table<LogKey, Private<LogEntry>> = store.Table(),
}

OldState is store.Tables

OldState is saved_state.Stored {
  keeps_members = true
  keeps_jobs = true

  fn rules(_before: OldState, _after: OldState, edit _tx: saved_state.Tx) {}
}

const old_database = saved_state.Database<OldState>.new()

pub fn entry_about(person: Str, detail: Str = "") -> Private<LogEntry> {
  Private(access.log_owner, LogEntry { person, event: :checked_in, detail, caused_by: "" })
}

// Saves an entry of each size. They're about P0, P1 and so on.
pub fn save_old_log(sizes: [Int], start: Moment = Moment.epoch(), apart: Duration = 1m) {
  with saved_state.Store = old_database.open(state.store_options) {
    for number, size in sizes {
      person = "P{number}"
      entry = entry_about(person, "x".repeat(size - 100 - person.size))
      old_database.change(rules.no_caller(), (site, tx) => {
        site.log.insert((start + apart * number, tx.new_id()), entry)
      })
    }

    old_database.close()
  }
}

// Each account is a mailbox, a name and a role.
pub fn save_old_names(accounts: [(Text, UserName, Role)], tool: Tool) {
  with saved_state.Store = old_database.open(state.store_options) {
    password = members.hash_password("a-password", old_database)
    old_database.change(rules.no_caller(), (site, tx) => {
      site.tools.insert(tx.new_id(), tool)
      for (mailbox, name, role) in accounts {
        email = "{mailbox}@example.com"
        member = members.add_account(edit tx, email, password, old_database)
        members.confirm_address(edit tx, member.id, email, members.allowed_by_app(), old_database)
        members.set_role(edit tx, member.id, role.rank(), members.allowed_by_app(), old_database)
        site.names.insert(member.id, name)
      }
    })

    old_database.close()
  }
}

// Lena is watching Ann and Bo, and Cy is waiting.
pub fn save_old_crew() {
  with saved_state.Store = old_database.open(state.store_options) {
    old_database.change(rules.no_caller(), (site, tx) => {
      site.tools.insert("saw", Tool { name: "Saw", kind: :saw })
      names: List<UserName> = ["Lena", "Ann", "Bo", "Cy"]
      for name in names { site.names.insert(name, name) }

      site.leaders.insert("Lena", Leader { tool_ids: ["saw"], limit: 2 })
      site.shifts.insert("Lena", OldShift { started: tx.now })
      site.log.insert((tx.now, tx.new_id()), entry_about("Lena"))
      for holder_id in names[1..] {
        site.last_pass_number += 1
        status: PassStatus = if holder_id == "Cy" { :paused } else { :covered("Lena") }
        pass = OldPass { holder_id, tool_id: "saw", requested: tx.now, status }
        site.passes.insert(site.last_pass_number, pass)
      }
    })

    old_database.close()
  }
}
