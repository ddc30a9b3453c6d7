// Proofs that sealed figures stay hidden. Each makes one call in two worlds, which differ only in
// one person's figures. Nothing calls them.
import server/backend { User }
import server/private_rows { Private }
import ./account
import ./housemates
import ./houses
import ./state { Answer, State }

// Whose figures differ, and in which house.
pub data Secret { house_id: Text, owner_id: Text }

// Others may know that the answer has been given, so it's in both worlds or in neither.
pub spec fn differ_only_in(secret: Secret, db: State, other: State) -> Bool {
  State { names, houses: homes, answers, outcomes } = db  // A new table has to be listed here.
  identical(names, other.names)
    and identical(homes, other.houses)
    and identical(outcomes, other.outcomes)
    and every key: (Text, Text) {
      if key == (secret.house_id, secret.owner_id) {
        answers.row(key)?.owner == other.answers.row(key)?.owner
      } else {
        identical(answers.row(key), other.answers.row(key))
      }
    }
}

// Any other figures make such a world, so the proofs below cover them all.
pub fn any_figures_will_do(edit db: State, secret: Secret, answer: Answer) -> ProofOnly<Bool> {
  claim result

  sealed = db.answers.get((secret.house_id, secret.owner_id)) else return proof_only(true)
  other = copy db
  db.answers.put((secret.house_id, secret.owner_id), Private(sealed.owner, answer))
  proof_only(differ_only_in(secret, db, other))
}

// ## Queries

// Add a case for each new query.
pub type Query =
  | my_name
  | name_if_signed_in
  | invitation(code: Text)
  | mine
  | one(id: Text)
  | to_edit(id: Text)

// Anyone but their owner, signed in or not, gets the same reply or the same refusal in both worlds.
pub fn no_query_tells(
  db: State,
  other: State,
  secret: Secret,
  caller: User?,
  query: Query,
) -> ProofOnly<Bool> fails nothing {
  proved require differ_only_in(secret, db, other) and caller?.id != secret.owner_id
  claim result

  match (query, caller) {
    (:name_if_signed_in, _) => reads_alike(db, other, it => account.name_if_signed_in(caller, it))
    (:invitation(code), _) => reads_alike(db, other, it => housemates.invitation(caller, it, code))
    (:my_name, some(user)) => reads_alike(db, other, it => account.my_name(user, it))
    (:mine, some(user)) => lists_alike(db, other, secret, user)
    (:one(id), some(user)) => reads_alike(db, other, it => houses.one(user, it, id))
    (:to_edit(id), some(user)) => reads_alike(db, other, it => houses.to_edit(user, it, id))

    // A visitor is turned away before these run.
    (:my_name | :mine | :one(_) | :to_edit(_), none) => proof_only(true)
  }
}

// This is proved by itself, since it takes the longest search.
fn lists_alike(db: State, other: State, secret: Secret, user: User) -> ProofOnly<Bool> {
  proved require differ_only_in(secret, db, other) and user.id != secret.owner_id
  claim result

  reads_alike(db, other, it => houses.mine(user, it))
}

fn reads_alike<T, E>(db: State, other: State, query: fn(State) -> T fails E) -> ProofOnly<Bool> {
  reply = reply_to(() => query(db))
  other_reply = reply_to(() => query(other))
  proof_only(identical(reply, other_reply))
}

type Reply<T, E> = given(T) | refused(E)

fn reply_to<T, E>(call: fn() -> T fails E) -> Reply<T, E> {
  :given(call() catch refusal { return :refused(refusal) })
}
