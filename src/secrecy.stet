// Proofs that sealed figures and email addresses stay hidden. Each makes one call in two worlds,
// which differ only in what the caller mustn't learn. Nothing calls them.
import calls { Edit, Seen }
import server/backend { Tx, User }
import server/private_rows { Private }
import ../share/terms { Cents, Details, Method, Terms }
import ./access
import ./account
import ./figures
import ./housemates
import ./houses
import ./state { Answer, State }

// Whose figures differ, and in which house.
pub data Secret { house_id: Text, owner_id: Text }

// Others may know that the answer has been given, so it's in both worlds or in neither.
pub spec fn differ_only_in(secret: Secret, db: State, other: State) -> Bool {
  // A new table has to be listed here.
  State { names, houses: homes, answers, confirmations, addresses, revisions, outcomes } = db
  identical(names, other.names)
    and identical(homes, other.houses)
    and identical(confirmations, other.confirmations)
    and identical(revisions, other.revisions)
    and identical(addresses, other.addresses)
    and identical(outcomes, other.outcomes)
    and every key: (Text, Text) {
      if key == (secret.house_id, secret.owner_id) {
        answers.row(key)?.owner == other.answers.row(key)?.owner
      } else {
        identical(answers.row(key), other.answers.row(key))
      }
    }
}

// Any other figures make such a world, so the proofs below cover them all.
pub fn any_figures_will_do(edit db: State, secret: Secret, answer: Answer) -> ProofOnly<Bool> {
  claim result

  sealed = db.answers.get((secret.house_id, secret.owner_id)) else return proof_only(true)
  other = copy db
  db.answers.put((secret.house_id, secret.owner_id), Private(sealed.owner, answer))
  proof_only(differ_only_in(secret, db, other))
}

// ## Queries

// Anyone who isn't in a house can't learn any of its figures, their copy in the result, or its
// addresses. So here the worlds may differ in all of those, and in the address of anyone who left.
pub spec fn differ_only_outside(viewer_id: Text?, db: State, other: State) -> Bool {
  State { names, houses: homes, answers, confirmations, addresses, revisions, outcomes } = db
  identical(names, other.names)
    and identical(homes, other.houses)
    and identical(confirmations, other.confirmations)
    and identical(revisions, other.revisions)
    and every id: Text {
      (outcomes.row(id) is none) == (other.outcomes.row(id) is none)
    }
    and every id: Text {
      if is_in(viewer_id, db, id) { identical(outcomes.row(id), other.outcomes.row(id)) }
    }
    and every key: (Text, Text) {
      if is_in(viewer_id, db, key.0) { identical(answers.row(key), other.answers.row(key)) }
    }
    and every key: (Text, Text) {
      if is_in(viewer_id, db, key.0) and is_in(key.1, db, key.0) {
        identical(addresses.row(key), other.addresses.row(key))
      }
    }
}

spec fn is_in(viewer_id: Text?, db: State, id: Text) -> Bool {
  viewer_id is some(user_id) and db.houses.row(id) is some(house) and house.housemates.has(user_id)
}

pub spec fn should_look_alike(viewer_id: Text?, secret: Secret, db: State, other: State) -> Bool {
  (differ_only_in(secret, db, other) and viewer_id != secret.owner_id)
    or differ_only_outside(viewer_id, db, other)
}

// Add a case for each new query.
pub type Query =
  | my_name
  | name_if_signed_in
  | invitation(code: Text)
  | mine
  | one(id: Text)
  | to_edit(id: Text)

// The caller, signed in or not, gets the same reply or the same refusal in both worlds.
pub fn no_query_tells(
  db: State,
  other: State,
  secret: Secret,
  caller: User?,
  query: Query,
) -> ProofOnly<Bool> fails nothing {
  proved require should_look_alike(caller?.id, secret, db, other)
  claim result

  match (query, caller) {
    (:name_if_signed_in, _) => reads_alike(db, other, it => account.name_if_signed_in(caller, it))
    (:invitation(code), _) => reads_alike(db, other, it => housemates.invitation(caller, it, code))
    (:my_name, some(user)) => reads_alike(db, other, it => account.my_name(user, it))
    (:mine, some(user)) => lists_alike(db, other, secret, user)
    (:one(id), some(user)) => reads_alike(db, other, it => houses.one(user, it, id))
    (:to_edit(id), some(user)) => reads_alike(db, other, it => houses.to_edit(user, it, id))

    // A visitor is turned away before these run.
    (:my_name | :mine | :one(_) | :to_edit(_), none) => proof_only(true)
  }
}

// The list is proved a house at a time, since it's too large a search otherwise.
fn lists_alike(db: State, other: State, secret: Secret, user: User) -> ProofOnly<Bool> {
  proved require should_look_alike(user.id, secret, db, other)
  claim result

  ids = access.own_house_ids(db, user.id)
  for done, id in ids {
    invariant every at in 0..done {
      identical(houses.one(user, db, ids[at]), houses.one(user, other, ids[at]))
    }

    _ = shows_alike(db, other, secret, user, id) catch _ { return proof_only(false) }
  }

  reads_alike(db, other, it => houses.mine(user, it))
}

fn shows_alike(db: State, other: State, secret: Secret, user: User, id: Text) -> ProofOnly<Bool> {
  proved require should_look_alike(user.id, secret, db, other)
  proved require is_in(user.id, db, id)
  claim succeeds and identical(houses.one(user, db, id), houses.one(user, other, id))

  (shown, other_shown) = (houses.one(user, db, id), houses.one(user, other, id))
  proof_only(identical(shown, other_shown))
}

fn reads_alike<T, E>(db: State, other: State, query: fn(State) -> T fails E) -> ProofOnly<Bool> {
  reply = reply_to(() => query(db))
  other_reply = reply_to(() => query(other))
  proof_only(identical(reply, other_reply))
}

// ## Mutations

// The two worlds during a change.
pub data Worlds { secret: Secret, db: State, tx: Tx, other: State, other_tx: Tx }

// The same person calls in both, at the same time, before that house's reveal.
pub spec fn Worlds.start_alike(self) -> Bool {
  differ_only_in(@secret, @db, @other)
    and identical(@tx, @other_tx)
    and not @db.is_revealed(@secret.house_id)
}

// Whoever calls gets the same reply or the same refusal in both worlds. Unless the call brings that
// house's reveal, the worlds then still differ in nothing else, so no later call can tell either.
inline fn Worlds.change_alike<T, E>(
  edit self,
  call: fn(edit State, edit Tx) -> T fails E,
) -> ProofOnly<Bool> {
  reply = attempt(edit @db, edit @tx, call)
  other_reply = attempt(edit @other, edit @other_tx, call)
  is_revealed = @db.is_revealed(@secret.house_id) and @other.is_revealed(@secret.house_id)
  proof_only(
    identical(reply, other_reply)
      and identical(@tx, @other_tx)
      and (is_revealed or differ_only_in(@secret, @db, @other))
  )
}

inline fn attempt<T, E>(
  edit db: State,
  edit tx: Tx,
  call: fn(edit State, edit Tx) -> T fails E,
) -> Reply<T, E> {
  :given(call(edit db, edit tx) catch refusal { return :refused(refusal) })
}

// One proof for them all is too large a search, so add one of these for each new mutation.

pub fn create_tells_nothing(edit worlds: Worlds, details: Details) -> ProofOnly<Bool>
    fails nothing {
  proved require worlds.start_alike()
  claim result

  is_alike = worlds.change_alike((edit db, edit tx) => houses.create(edit db, edit tx, details))
  prove every id: Text {
    identical(worlds.db.houses.row(id), worlds.other.houses.row(id))
  }

  prove identical(worlds.db.houses, worlds.other.houses)
  prove every key: (Text, Text) {
    identical(worlds.db.addresses.row(key), worlds.other.addresses.row(key))
  }

  prove identical(worlds.db.addresses, worlds.other.addresses)
  is_alike
}

pub fn update_tells_nothing(edit worlds: Worlds, id: Text, change: Edit<Details>) -> ProofOnly<Bool>
    fails nothing {
  proved require worlds.start_alike()
  claim result

  worlds.change_alike((edit db, edit tx) => houses.update(edit db, edit tx, id, change))
}

pub fn delete_tells_nothing(edit worlds: Worlds, id: Text) -> ProofOnly<Bool> fails nothing {
  proved require worlds.start_alike()
  claim result

  worlds.change_alike((edit db, edit tx) => houses.delete(edit db, edit tx, id))
}

pub fn join_tells_nothing(edit worlds: Worlds, code: Text) -> ProofOnly<Bool> fails nothing {
  proved require worlds.start_alike()
  claim result

  is_alike = worlds.change_alike((edit db, edit tx) => housemates.join(edit db, edit tx, code))
  prove every id: Text {
    identical(worlds.db.houses.row(id), worlds.other.houses.row(id))
  }

  prove identical(worlds.db.houses, worlds.other.houses)
  prove every key: (Text, Text) {
    identical(worlds.db.addresses.row(key), worlds.other.addresses.row(key))
  }

  prove identical(worlds.db.addresses, worlds.other.addresses)
  is_alike
}

pub fn replace_link_tells_nothing(edit worlds: Worlds, id: Text) -> ProofOnly<Bool> fails nothing {
  proved require worlds.start_alike()
  claim result

  worlds.change_alike((edit db, edit tx) => housemates.replace_link(edit db, edit tx, id))
}

pub fn leave_tells_nothing(edit worlds: Worlds, id: Text) -> ProofOnly<Bool> fails nothing {
  proved require worlds.start_alike()
  claim result

  is_alike = worlds.change_alike((edit db, edit tx) => housemates.leave(edit db, edit tx, id))
  prove identical(worlds.db.houses.row(id), worlds.other.houses.row(id))
  prove identical(worlds.db.houses, worlds.other.houses)
  is_alike
}

pub fn remove_tells_nothing(edit worlds: Worlds, id: Text, user_id: Text) -> ProofOnly<Bool>
    fails nothing {
  proved require worlds.start_alike()
  claim result

  is_alike =
    worlds.change_alike((edit db, edit tx) => housemates.remove(edit db, edit tx, id, user_id))
  prove identical(worlds.db.houses.row(id), worlds.other.houses.row(id))
  prove identical(worlds.db.houses, worlds.other.houses)
  is_alike
}

pub fn take_back_tells_nothing(
  edit worlds: Worlds,
  id: Text,
  shown_revision: Int,
) -> ProofOnly<Bool> fails nothing {
  proved require worlds.start_alike()
  claim result

  worlds.change_alike((edit db, edit tx) => figures.take_back(edit db, edit tx, id, shown_revision))
}

pub fn seal_tells_nothing(
  edit worlds: Worlds,
  id: Text,
  seen: Seen<Terms>,
  shown_revision: Int,
  shown_ids: List<Text>,
  shown_method: Method,
  amounts: List<Cents>,
  shown_rounded: Bool,
) -> ProofOnly<Bool> fails nothing {
  proved require worlds.start_alike()
  claim result

  is_alike = worlds.change_alike(
    (edit db, edit tx) => figures.seal(
      edit db,
      edit tx,
      id,
      seen,
      shown_revision,
      shown_ids,
      shown_method,
      amounts,
      shown_rounded: shown_rounded,
    )
  )

  prove every key: (Text, Text) {
    identical(worlds.db.revisions.row(key), worlds.other.revisions.row(key))
  }

  prove identical(worlds.db.revisions, worlds.other.revisions)

  // If this reveals some other house, it does so in both worlds, with the same result.
  prove if id != worlds.secret.house_id {
    worlds.db.is_revealed(id) == worlds.other.is_revealed(id)
  }

  prove if id != worlds.secret.house_id {
    worlds.db.outcomes.row(id)?.figures == worlds.other.outcomes.row(id)?.figures
  }

  prove if id != worlds.secret.house_id {
    identical(worlds.db.outcomes.row(id), worlds.other.outcomes.row(id))
  }

  prove if id != worlds.secret.house_id { identical(worlds.db.outcomes, worlds.other.outcomes) }
  is_alike
}

pub fn confirm_tells_nothing(
  edit worlds: Worlds,
  id: Text,
  shown_ids: List<Text>,
  shown_method: Method,
  shown_rounded: Bool,
) -> ProofOnly<Bool> fails nothing {
  proved require worlds.start_alike()
  claim result

  is_alike = worlds.change_alike(
    (edit db, edit tx) => figures.confirm(
      edit db,
      edit tx,
      id,
      shown_ids,
      shown_method,
      shown_rounded: shown_rounded,
    )
  )

  // If this reveals some other house, it does so in both worlds, with the same result.
  prove if id != worlds.secret.house_id {
    worlds.db.is_revealed(id) == worlds.other.is_revealed(id)
  }

  prove if id != worlds.secret.house_id {
    worlds.db.outcomes.row(id)?.figures == worlds.other.outcomes.row(id)?.figures
  }

  prove if id != worlds.secret.house_id {
    identical(worlds.db.outcomes.row(id), worlds.other.outcomes.row(id))
  }

  prove if id != worlds.secret.house_id { identical(worlds.db.outcomes, worlds.other.outcomes) }
  is_alike
}

// ## Replies

type Reply<T, E> = given(T) | refused(E)

fn reply_to<T, E>(call: fn() -> T fails E) -> Reply<T, E> {
  :given(call() catch refusal { return :refused(refusal) })
}
