// Who may see and do what. Queries and mutations get their rows from these functions, and don't
// test the user themselves.
import server/backend { User }
import ./state { House, State }

// The houses that `user` is in, each with its id, newest first.
pub fn own_houses(db: State, user: User) -> List<(Text, House)> {
  db.houses
    .all_with_key(it => it.housemate, user.id)
    .reversed()
    .map(row => (row.key(), row.value()))
}
