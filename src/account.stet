// Signing in, and a staff member's own account. Nobody joins without an invitation (people.stet).
import server/backend { Password, Request, Session, User }
import ./access
import ./state { database, State }

pub fn name_of(db: State, user_id: Str) -> Text { db.names.get(user_id) else "" }

pub data Me { name: Text, is_supervisor: Bool, is_witness_only: Bool }

export query me(user: User, db: State, request: Request) -> Me {
  Me {
    name: name_of(db, user.id),
    is_supervisor: access.is_supervisor(user),
    is_witness_only: access.is_witness_only(request),
  }
}

export mutation sign_in(edit session: Session, email: Text, password: Password) by anyone {
  safe to repeat

  backend.sign_in(edit session, email, password, database)
  session.response = session.response.take().map(it => it.without_cookie(access.witness_cookie))
}

// For a witness who has been handed someone else's device.
export mutation sign_in_as_witness(
  edit session: Session,
  email: Text,
  password: Password,
) by anyone {
  safe to repeat

  backend.sign_in(edit session, email, password, database)
  session.response =
    session.response.take().map(it => it.with_cookie(access.witness_cookie, "true"))
}

export mutation change_password(
  edit session: Session,
  user: User,
  old_password: Password,
  new_password: Password,
) {
  backend.change_password(edit session, user, old_password, new_password, database, (_, _) => {})
}
