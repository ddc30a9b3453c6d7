// Who may see and do what. Queries and mutations get their rows from these functions, and don't
// test the user themselves.
import calls
import server/private_rows
import ../share/terms { Cents }
import ./state { House, State, max_houses_each }

// The houses that someone is in, newest first.
pub fn own_house_ids(db: State, user_id: Str) -> List<Text> {
  claim every id: Text {
    result.has(id) == (db.houses.row(id) is some(saved) and saved.housemates.has(user_id))
  }

  db.houses.all_with_key(it => it.housemate, user_id).reversed().keys()
}

pub type Action = see | answer | leave | manage

// Returns why a housemate may not do something, or none if they may. The first match wins.
table refusal(action: Action, is_host: Bool, is_revealed: Bool) -> Str? {
  :see    | _     | _    => none
  _       | _     | true => "Everyone has answered and the figures have been revealed, so nothing can change now."
  :leave  | true  | _    => "The host can't leave, but can delete the house."
  :manage | false | _    => "Only the host can do that."
  _       | _     | _    => none
}

// The page is sent these answers, so that it offers only what the server would allow.
pub fn may(db: State, user_id: Str, id: Str, action: Action) -> Bool {
  _ = house(db, user_id, id, action) catch _ { return false }
  true
}

// Returns the house if the user may do `action` in it. A stranger is told the same whether or not
// it exists.
pub fn house(db: State, user_id: Str, id: Str, action: Action) -> House {
  claim if succeeds {
    db.houses.get(id) == result and result.housemates.has(user_id)
  }

  if db.houses.get(id) is some(saved) and saved.housemates.has(user_id) {
    if refusal(action, is_host: saved.host_id() == user_id, is_revealed: db.is_revealed(id))
        is some(reason) {
      fail calls.forbidden(reason)
    }

    return saved
  }

  fail calls.not_found("You aren't in that house, or it has been deleted.")
}

// Returns the house that a link leads to, and its id. Once it's full, only its housemates get it.
pub fn invited_house(db: State, user_id: Str, code: Str) -> (Text, House) {
  claim if succeeds {
    (found_id, found) = result
    db.houses.get(found_id) == found
      and found.invitation_code == code
      and (found.housemates.has(user_id) or found.housemates.size < found.details.terms.rooms.size)
  }

  (id, saved) = db.houses.find(it => it.invitation_code, code)
    else fail calls.not_found("That link no longer works. Ask your host for a new one.")
  if (saved.is_full() or db.is_revealed(id)) and not saved.housemates.has(user_id) {
    fail calls.forbidden("That house is full. If you've already joined it, sign in to see it.")
  }

  (id, saved)
}

pub fn check_may_enter_another(db: State, user_id: Str) {
  if db.houses.count_by(it => it.housemate, user_id) >= max_houses_each {
    fail calls.forbidden("You can't be in more than {max_houses_each} houses.")
  }
}

// ## Email addresses

// Only a housemate of its owner's gets it. There's none for someone who joined before they were
// saved.
pub fn address(db: State, viewer_id: Str, house_id: Str, owner_id: Str) -> Text? {
  claim (result is not none)
    == (db.houses.get(house_id) is some(it)
      and it.housemates.has(viewer_id)
      and it.housemates.has(owner_id)
      and db.addresses.get((house_id, owner_id))?.owner == owner_id)

  saved = try db.houses.get(house_id)
  if not saved.housemates.has(viewer_id) or not saved.housemates.has(owner_id) { return none }
  stored = try db.addresses.get((house_id, owner_id))
  stored.read(private_rows.read_as(owner_id))
}

// ## Figures

pub fn own_figures(db: State, user_id: Str, house_id: Str) -> List<Cents>? {
  claim if result is not none { db.answers.get((house_id, user_id))?.owner == user_id }

  sealed = try db.answers.get((house_id, user_id))
  sealed.read(private_rows.read_as(user_id))?.figures
}

// Everyone's figures, in the order that they joined. There are none until the last has confirmed.
pub fn all_figures(db: State, house_id: Str) -> List<List<Cents>>? {
  claim (result is not none) == db.is_everyone_ready(house_id)
  claim if result is some(everyones) and db.houses.get(house_id) is some(saved) {
    everyones.size == saved.housemates.size and every position, user_id in saved.housemates {
      own_figures(db, user_id, house_id) == everyones[position]
    }
  }

  if not db.is_everyone_ready(house_id) { return none }
  (try db.houses.get(house_id)).housemates.map(user_id => {
    own_figures(db, user_id, house_id) else panic("an answer is kept under its owner's id")
  })
}
