// Joining, signing in, and a user's own account.
import calls { Edit }
import server/backend { Password, Session, User }
import ../share/joining { anyone_may_join }
import ../share/names
import ./access
import ./account_mail
import ./roles { Role }
import ./state { database, State }

pub type UserName = state.SavedName
  where names.is_plain(it),
    "A name can't have a control character, such as a line break, or an invisible mark that changes the direction of text."

// A name that was saved earlier may have characters that are refused now, or nothing else.
fn shown_name(db: State, user_id: Str) -> UserName? {
  saved = try db.names.get(user_id)
  UserName.of(names.made_plain(saved)) else "Unnamed"
}

pub fn name_of(db: State, user_id: Str) -> Text { shown_name(db, user_id) else "" }

pub data Me { name: Text, is_host: Bool }

export query me(caller: User?, db: State) -> Me? by anyone {
  // This is the only query that a visitor can call, and it tells them nothing.
  claim succeeds and (result is none) == (caller is none)

  user = try caller
  Me { name: name_of(db, user.id), is_host: access.is_host(user) }
}

export mutation rename(user: User, edit db: State, change: Edit<UserName>) -> UserName {
  name = change.over(shown_name(db, user.id) else fail calls.not_found())
  db.names.put(user.id, name)
  name
}

export query my_name(user: User, db: State) -> UserName {
  shown_name(db, user.id) else fail calls.not_found()
}

export query is_admin(user: User) -> Bool { user.role >= Role.admin.rank() }

// The page calls this twice: the first call mails a code, and the second brings it. Without that, a
// stranger could take someone's address, and be paired in their place by a host who goes by it. The
// function that's passed last runs in the transaction that adds the user.
export mutation join(
  edit session: Session,
  name: UserName,
  email: Text,
  password: Password,
  code: Text?,
) by anyone {
  safe to repeat

  if not anyone_may_join { fail calls.forbidden("You need an invitation to join.") }
  account_mail.check_can_send()
  backend.sign_up_with_code(edit session, email, password, code, database, (draft, user) => {
    draft.state.names.insert(user.id, name)
  })
}

export mutation sign_in(edit session: Session, email: Text, password: Password) by anyone {
  safe to repeat

  backend.sign_in(edit session, email, password, database)
}

export mutation change_password(
  edit session: Session,
  user: User,
  old_password: Password,
  new_password: Password,
) {
  backend.change_password(edit session, user, old_password, new_password, database, (_, _) => {})
}
