// Joining, signing in, and a user's own account.
import server/backend { Password, Session, Tx, User }
import server/private_rows { Private }
import ./account_mail
import ./state { database, State }

pub type UserName = state.UserName

pub fn name_of(db: State, user_id: Str) -> Text { db.names.get(user_id) else "" }

// Lets a house show the caller's email address, as they enter it. Each house has its own copy, so
// that one they joined before addresses were shown doesn't start to show it.
pub fn share_address(edit db: State, tx: Tx, house_id: Str) {
  member = tx.members.get(tx.user_id) else panic("a signed-in caller is a member")
  db.addresses.put((house_id, tx.user_id), Private(tx.user_id, member.name))
}

export query my_name(user: User, db: State) -> Text { name_of(db, user.id) }

export query name_if_signed_in(user: User?, db: State) -> Text? by anyone {
  name_of(db, (try user).id)
}

// The page calls this twice: the first call mails a code, and the second brings it. Without that, a
// stranger could take someone's address. The function that's passed last runs in the transaction
// that adds the user.
export mutation join(
  edit session: Session,
  name: UserName,
  email: Text,
  password: Password,
  code: Text?,
) by anyone {
  safe to repeat

  account_mail.check_can_send()
  backend.sign_up_with_code(edit session, email, password, code, database, (draft, user) => {
    draft.state.names.insert(user.id, name)
  })
}

export mutation sign_in(edit session: Session, email: Text, password: Password) by anyone {
  safe to repeat

  backend.sign_in(edit session, email, password, database)
}

export mutation change_password(
  edit session: Session,
  user: User,
  old_password: Password,
  new_password: Password,
) {
  backend.change_password(edit session, user, old_password, new_password, database, (_, _) => {})
}
