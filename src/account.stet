// Signing in, and a user's own account.
import calls { Edit }
import unicode
import server/backend { Password, Session, Tx, User }
import ./access
import ./records
import ./state { database, State }

pub type UserName = records.UserName

pub fn name_of(db: State, user_id: Str) -> Text { db.names.get(user_id) else "" }

pub data Me { name: UserName, is_staff: Bool, is_owner: Bool }

export query me(user: User, db: State) -> Me {
  Me {
    name: own_name(db, user.id),
    is_staff: access.is_staff(user.role),
    is_owner: access.is_owner(user.role),
  }
}

// Until the server is given its first owner, nobody can sign in or be invited.
export query has_owner(_user: User?, db: State) -> Bool by anyone { db.names.size() > 0 }

export mutation rename(edit db: State, edit tx: Tx, change: Edit<UserName>) -> UserName {
  name = change.over(own_name(db, tx.user_id))
  set_name(edit db, tx.user_id, name)
  name
}

// An account keeps the name that it has, even if another has it too.
pub fn set_name(edit db: State, user_id: Str, name: UserName) {
  if db.names.get(user_id) == name { return }
  namesakes = db.names.all_with_key(it => it.name, unicode.name_key(name)).keys()
  if namesakes.any(id => id != user_id) {
    fail calls.invalid("Someone else already has that name.")
  }

  db.names.put(user_id, name)
}

fn own_name(db: State, user_id: Str) -> UserName {
  db.names.get(user_id) else panic("every account is given a name")
}

// People join only by invitation (people.stet), so this just says so. The page doesn't call it.
export mutation join(
  edit _session: Session,
  name: UserName,
  email: Text,
  password: Password,
  code: Text?,
) by anyone {
  safe to repeat

  _ = (name, email, password, code)  // A call that sent other names would get another refusal.
  fail calls.forbidden("You need an invitation to join.")
}

export mutation sign_in(edit session: Session, email: Text, password: Password) by anyone {
  safe to repeat

  backend.sign_in(edit session, email, password, database)
}

export mutation change_password(
  edit session: Session,
  user: User,
  old_password: Password,
  new_password: Password,
) {
  backend.change_password(edit session, user, old_password, new_password, database, (_, _) => {})
}
