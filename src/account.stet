// Signing in, and a user's own account.
import calls
import server/backend { Password, Session, Tx, User }
import ./access
import ./names
import ./roles { Role }
import ./state { database, State }

pub type UserName = state.UserName

pub fn name_of(db: State, user_id: Str) -> Text { db.names.get(user_id) else "" }

pub data Me { id: Text, name: Text, role: Role, is_inspector: Bool, may_give_name: Bool }

export query me(user: User, db: State) -> Me {
  caller = access.reader(user)
  Me {
    id: user.id,
    name: name_of(db, user.id),
    role: roles.with_rank(user.role),
    is_inspector: caller.is_inspector,
    may_give_name: access.may_give_name(db, caller),
  }
}

// For an admin who's still called "Admin". A signature is saved as an id, so their earlier ones
// show the new name too.
export mutation give_name(edit db: State, edit tx: Tx, name: UserName) {
  claim succeeds
    == (tx.role >= Role.admin.rank()
      and names.is_called(old db, tx.user_id, "Admin")
      and (old db).qualifications.count_by(it => it.welder, tx.user_id) == 0
      and not any anyone: Text { names.is_called(old db, anyone, name) })
  claim if succeeds {
    db.names.row(tx.user_id) == name and db.names.differs_only_at((old db).names, tx.user_id)
  }

  // So they can't do it twice.
  claim if succeeds { not names.is_called(db, tx.user_id, "Admin") }

  caller = access.writer(tx)
  access.check_may_give_name(db, caller)
  if names.has_name(db, caller.id, name) {
    fail calls.invalid("Enter your own name.", field: "name")
  }

  names.give(edit db, caller.id, name)
}

// Nobody can join unasked, since anyone with a second account could sign for their own work. No
// screen calls this, but a request that comes anyway is told why it's refused.
// allow(unread): the parameters say which requests are well formed.
export mutation join(
  edit session: Session,
  name: UserName,
  email: Text,
  password: Password,
  code: Text?,
) by anyone {
  safe to repeat

  claim fails

  fail calls.forbidden("You need an invitation to join.")
}

export mutation sign_in(edit session: Session, email: Text, password: Password) by anyone {
  safe to repeat

  backend.sign_in(edit session, email, password, database)
}

export mutation change_password(
  edit session: Session,
  user: User,
  old_password: Password,
  new_password: Password,
) {
  backend.change_password(edit session, user, old_password, new_password, database, (_, _) => {})
}
