// What coordinators and admins do to other people's accounts. Each can change those of a lower
// rank, and admins can also demote or disable each other. Nobody can change their own, so an admin
// is always left.
//
// Nothing here sets a password or an address, since whoever can do that can sign in as anyone, and
// read what's private to them. People choose their own passwords, by a link that's mailed to them.
import calls
import server/backend { After, Staff, Tx }
import server/members
import server/password_reset
import ./account { UserName }
import ./account_mail
import ./names
import ./roles
import ./roles { Role }
import ./state { database, State }

// If the role went to whoever joined first, a stranger could take over a new server. If no admin
// can sign in, a new ADMIN_EMAIL adds another, who can then disable the old ones.
pub fn add_first_admin() {
  members.add_admin_from_env_with(
    "ADMIN_EMAIL",
    "ADMIN_PASSWORD",
    database,
    Role.admin.rank(),
    (draft, admin) => {
      draft.state.names.insert(admin.id, names.for_new_admin(draft.state))
    },
  )
}

// Refuses an id that's nobody's, or whose account is disabled.
pub fn check_active(db: State, tx: Tx, id: Str) {
  name = db.names.get(id) else fail calls.not_found("That person is no longer listed.")
  if tx.members.get(id)?.disabled == true { fail calls.invalid("{name}'s account is disabled.") }
}

pub data Person {
  key id: Text,
  name: Text,
  email: Text? = none,  // A walk-in has no account, and so no address.
  role: Role = :volunteer,
  is_invited: Bool = false,
  is_disabled: Bool = false,
  may_change: Bool,
}

export query list(staff: Staff) -> List<Person> {
  var everyone = account_holders(staff)
  for id, name in database.state().names.all().to_map() {
    if database.members().get(id) is none { everyone.push(Person { id, name, may_change: true }) }
  }

  everyone
}

fn account_holders(staff: Staff) -> List<Person> {
  database.members().list().items.map(member => Person {
    id: member.id,
    name: database.state().name_of(member.id),
    email: member.name,
    role: roles.with_rank(member.role),
    is_invited: member.invited,
    is_disabled: member.disabled,
    may_change: member.role < staff.role
      or (member.role == staff.role and staff.role >= Role.admin.rank() and member.id != staff.id),
  })
}

// Adds someone who has no phone or no email address. Coordinators then act for them.
export mutation add_walk_in(_: Staff, edit db: State, edit tx: Tx, name: UserName) -> Text {
  id = tx.new_id()
  names.give(edit db, id, name)
  id
}

// Adds a member, and mails them a link. Until they've used it, inviting them again sends a new one.
// Checking the mail settings needs a port, which a transaction can't use. So this returns `After`,
// and Invitation's `save` is the transaction.
export mutation invite(_: Staff, name: UserName, email: Text, role: Role) -> After<Invitation, ()> {
  account_mail.check_can_send()
  After(Invitation { name, email, role })
}

data Invitation { name: UserName, email: Text, role: Role }

Invitation is backend.Change {
  fn save(self, staff: Staff, edit db: State, edit tx: Tx) {
    if @role is not :volunteer { roles.check_at_least(staff.role, :admin) }
    member = password_reset.invite(edit tx, @email, members.as_staff(staff), database)
    members.set_role(edit tx, member.id, @role.rank(), members.as_staff(staff), database)
    names.give(edit db, member.id, @name)
  }
}

// Removes a walk-in, or someone who hasn't accepted their invitation.
export mutation remove(staff: Staff, edit db: State, edit tx: Tx, id: Text) {
  if tx.members.get(id) is not none {
    members.withdraw_invitation(edit tx, id, members.as_staff(staff), database)
  }

  send_home(edit db, id)
  db.names.remove(id)
  db.own_revisions.remove(id)
}

export mutation set_role(staff: Staff, edit _db: State, edit tx: Tx, id: Text, role: Role) {
  roles.check_at_least(staff.role, :admin)
  members.set_role(edit tx, id, role.rank(), members.as_staff(staff), database)
}

// For someone who has left. They're signed out, and can't sign in.
export mutation set_disabled(
  staff: Staff,
  edit db: State,
  edit tx: Tx,
  id: Text,
  is_disabled: Bool,
) {
  if is_disabled {
    members.disable(edit tx, id, members.as_staff(staff), database)
    send_home(edit db, id)
  } else {
    members.enable(edit tx, id, members.as_staff(staff), database)
  }
}

fn send_home(edit db: State, id: Str) {
  if db.pass_held_by(id) is some(number) { db.passes.remove(number) }
  db.shifts.remove(id)
  db.last_check_outs.remove(id)
  db.leaders.remove(id)
}
