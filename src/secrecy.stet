// A proof that sealed figures stay hidden. Nothing calls it.
import server/backend { User }
import server/private_rows { Private }
import ./houses
import ./state { Answer, State }

// Putting other figures in someone else's answer makes no difference to what a user is told about
// any house, or to how they're refused. The reveal shows figures by copying them to the outcome.
pub fn figures_stay_hidden(
  edit db: State,
  user: User,
  asked_id: Text,
  house_id: Text,
  owner_id: Text,
  other: Answer,
) -> ProofOnly<Bool> fails nothing {
  claim result

  if owner_id == user.id or not db.has_answered(house_id, owner_id) { return proof_only(true) }
  before = reply_to(() => houses.one(user, db, asked_id))
  db.answers.put((house_id, owner_id), Private(owner_id, other))
  after = reply_to(() => houses.one(user, db, asked_id))
  proof_only(identical(before, after))
}

type Reply<T, E> = given(T) | refused(E)

fn reply_to<T, E>(query: fn() -> T fails E) -> Reply<T, E> {
  :given(query() catch refusal { return :refused(refusal) })
}
