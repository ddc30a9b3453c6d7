// Who may see and do what. Queries and mutations get their rows from these functions, and don't
// test the user themselves.
import calls
import server/backend { User }
import ./state { House, State }

// The houses that `user` is in, newest first.
pub fn own_house_ids(db: State, user: User) -> List<Text> {
  db.houses.all_with_key(it => it.housemate, user.id).reversed().keys()
}

// A stranger is told the same whether or not the house exists.
pub fn house(db: State, user: User, id: Str) -> House {
  claim succeeds == (db.houses.get(id) is some(saved) and saved.housemates.has(user.id))

  if db.houses.get(id) is some(found) and found.housemates.has(user.id) { return found }
  fail calls.not_found("You aren't in that house, or it has been deleted.")
}
