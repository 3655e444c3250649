// Joining, signing in, and a user's own account.
import calls { Edit }
import server/backend { Password, Session, Tx, User }
import ./access
import ./account_mail
import ./addresses
import ./roles { Role }
import ./state { database, State }

pub type UserName = state.UserName

pub fn name_of(db: State, user_id: Str) -> Text { db.names.get(user_id) else "" }

pub data Me { name: Text, role: Role, may_rename: Bool }

// A visitor gets none.
export query me(user: User?, db: State) -> Me? by anyone {
  signed_in = try user
  Me {
    name: name_of(db, signed_in.id),
    role: roles.with_rank(signed_in.role),
    may_rename: access.may_choose_own_name(db, access.caller(signed_in)),
  }
}

export query my_name(user: User, db: State) -> UserName {
  db.names.get(user.id) else panic("joining saves a name")
}

export mutation rename(
  user: User,
  edit db: State,
  edit tx: Tx,
  change: Edit<UserName>,
) -> UserName {
  if not access.may_choose_own_name(db, access.author(tx)) {
    fail calls.forbidden("Only a master can change your name, so please ask one.")
  }

  name = change.over(my_name(user, db))
  db.names.put(user.id, name)
  name
}

// The page calls this twice: the first call mails a code, and the second brings it. Without that, a
// stranger could take someone's address, and be given their records by staff who go by it. The
// function that's passed last runs in the transaction that adds the user. It can refuse them or
// save rows.
export mutation join(
  edit session: Session,
  name: UserName,
  email: Text,
  password: Password,
  code: Text?,
) by anyone {
  safe to repeat

  account_mail.check_can_send()
  address = addresses.mailable_account_name(database.members(), email)
  backend.sign_up_with_code(edit session, address, password, code, database, (draft, user) => {
    draft.state.names.insert(user.id, name)
  })
}

export mutation sign_in(edit session: Session, email: Text, password: Password) by anyone {
  safe to repeat

  address = addresses.account_name(database.members(), email)
  backend.sign_in(edit session, address, password, database)
}

export mutation change_password(
  edit session: Session,
  user: User,
  old_password: Password,
  new_password: Password,
) {
  backend.change_password(edit session, user, old_password, new_password, database, (_, _) => {})
}
