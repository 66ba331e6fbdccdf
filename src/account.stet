// Joining, signing in, and a user's own account.
import calls { Edit }
import server/backend { Password, Session, User }
import ../share/joining { anyone_may_join }
import ./access
import ./account_mail
import ./names
import ./state { database, State }

pub type UserName = state.UserName

pub data Me {
  revision: Int,  // It's higher in a reply that has later news of their pass or alarm.
  id: Text,
  name: UserName,
  is_coordinator: Bool,
  is_admin: Bool,
  pass_number: Int?,
  watched_by: Text?,  // A leader's id.
  must_stop: Bool,
  // The number of a pass that was ended or switched for them, while its alarm lasts.
  ended_pass: Int?,
}

export query me(user: User, db: State) -> Me {
  status = db.passes.find(it => it.holder, user.id).map(((_, pass)) => copy pass.status)
  Me {
    revision: db.revision_for(user.id),
    id: user.id,
    name: own_name(db, user),
    is_coordinator: access.is_coordinator(user),
    is_admin: access.is_admin(user),
    pass_number: db.pass_held_by(user.id),
    watched_by: if status is some(:covered(id)) { some(id) } else { none },
    must_stop: status == :must_stop,
    ended_pass: db.alarms.get(user.id)?.pass_number,
  }
}

export mutation rename(user: User, edit db: State, change: Edit<UserName>) -> UserName {
  name = change.over(own_name(db, user))
  names.give(edit db, user.id, name)
  name
}

fn own_name(db: State, user: User) -> UserName {
  db.names.get(user.id) else panic("each account is saved with a name")
}

// The page calls this twice: the first call mails a code, and the second brings it. Without that, a
// stranger could take someone's address, and be given their records by staff who go by it. The
// function that's passed last runs in the transaction that adds the user. So nobody learns that a
// name is taken until they've brought the right code.
export mutation join(
  edit session: Session,
  name: UserName,
  email: Text,
  password: Password,
  code: Text?,
) by anyone {
  safe to repeat

  if not anyone_may_join { fail calls.forbidden("You need an invitation to join.") }
  names.check_readable(name)
  account_mail.check_can_send()
  backend.sign_up_with_code(edit session, email, password, code, database, (draft, user) => {
    names.give(edit draft.state, user.id, name)
  })
}

export mutation sign_in(edit session: Session, email: Text, password: Password) by anyone {
  safe to repeat

  backend.sign_in(edit session, email, password, database)
}

export mutation change_password(
  edit session: Session,
  user: User,
  old_password: Password,
  new_password: Password,
) {
  backend.change_password(edit session, user, old_password, new_password, database, (_, _) => {})
}
