// Signing in, and a person's own account. Nobody joins without an invitation (invitations.stet).
import server/backend { Password, Session, User }
import ./state { database, State }

pub data Me { id: Text, name: Text, is_lead: Bool }

export query me(user: User, db: State) -> Me {
  viewer = db.viewer(user)
  Me { id: viewer.id, name: viewer.find_person(db, viewer.id).name, is_lead: viewer.is_lead }
}

// Until there's a lead nobody can sign in, so the form says how to add one.
export query is_set_up(db: State) -> Bool by anyone { db.is_set_up() }

export mutation sign_in(edit session: Session, email: Text, password: Password) by anyone {
  safe to repeat

  backend.sign_in(edit session, email, password, database)
}

export mutation change_password(
  edit session: Session,
  user: User,
  old_password: Password,
  new_password: Password,
) {
  backend.change_password(edit session, user, old_password, new_password, database, (_, _) => {})
}
