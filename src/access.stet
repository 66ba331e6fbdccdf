// Who may see and do what. Queries and mutations ask these functions, and don't test the user
// themselves. An export that's only for coordinators takes `Staff` instead.
import calls
import server/backend { User }
import server/private_rows { Private }
import ./quota
import ./roles { Role }
import ./state { LogEntry, Pass, State }

pub fn is_coordinator(user: User) -> Bool { user.role >= Role.coordinator.rank() }
pub fn is_admin(user: User) -> Bool { user.role >= Role.admin.rank() }
pub fn holds(user: User, pass: Pass) -> Bool { pass.holder_id == user.id }

// The board asks these four too, so it offers only what the server would allow.
pub fn may_act_for(user: User, person_id: Str) -> Bool {
  person_id == user.id or is_coordinator(user)
}

pub fn may_end(user: User, pass: Pass) -> Bool {
  may_act_for(user, pass.holder_id) or pass.is_watched_by(user.id)
}

// A leader needn't be checked in for this, since it's often the last thing they do before leaving.
pub fn may_confirm(db: State, user: User, pass: Pass) -> Bool {
  may_act_for(user, pass.holder_id) or db.leaders.has(user.id)
}

pub fn may_close(db: State, user: User) -> Bool { is_coordinator(user) or db.shifts.has(user.id) }

pub fn has_used_up_changes(db: State, user: User, now: Moment) -> Bool {
  not is_coordinator(user) and quota.is_used_up(db.tallies, user.id, now)
}

pub fn check_close(db: State, user: User) {
  if not may_close(db, user) {
    fail calls.forbidden("Only a leader who is checked in or a coordinator can close an area.")
  }
}

pub fn check_shift(user: User, leader_id: Str) {
  if not may_act_for(user, leader_id) {
    fail calls.forbidden("Only a coordinator can check someone else in or out, or move them.")
  }
}

pub fn check_request(user: User, holder_id: Str) {
  if not may_act_for(user, holder_id) {
    fail calls.forbidden("Only a coordinator can request a pass for someone else.")
  }
}

pub fn check_switch(user: User, pass: Pass) {
  if not may_act_for(user, pass.holder_id) {
    fail calls.forbidden("Only a coordinator can switch someone else's pass.")
  }
}

pub fn check_end(user: User, pass: Pass) {
  if not may_end(user, pass) {
    fail calls.forbidden(
      "Only its holder, the leader who is watching it or a coordinator can end a pass."
    )
  }
}

pub fn check_confirm(db: State, user: User, pass: Pass) {
  if not may_confirm(db, user, pass) {
    fail calls.forbidden("Only a leader or a coordinator can confirm that for someone else.")
  }
}

pub const log_owner = "coordinators"

pub fn log_entry(rank: Int, stored: Private<LogEntry>) -> LogEntry? {
  claim if rank < Role.coordinator.rank() { result is none }

  if rank < Role.coordinator.rank() { return none }
  copy try stored.read(private_rows.read_as(log_owner))
}

// The memory that's allowed for an entry. A short one gets as much as any ordinary one, since a new
// release needs more for each row while it starts.
pub fn log_entry_bytes(stored: Private<LogEntry>) -> Int {
  entry = stored.read(private_rows.read_as(stored.owner)) else panic("an owner may read their row")
  max(250, 100 + entry.person.size + entry.detail.size + entry.caused_by.size)
}
