// Joining a house by its invitation link, and leaving it.
import calls
import server/backend { Tx, User }
import ../share/terms { Details }
import ./access
import ./account
import ./state { House, State }

// What a link shows to whoever has it. `joined_id` is the house's id, if they're already in it.
pub data Invitation { host_name: Text, details: Details, joined_id: Text? }

export query invitation(user: User?, db: State, code: Text) -> Invitation by anyone {
  user_id = user?.id else ""
  (id, house) = access.invited_house(db, user_id, code)
  Invitation {
    host_name: account.name_of(db, house.host_id()),
    details: house.details,
    joined_id: if house.housemates.has(user_id) { id } else { none },
  }
}

// Returns the house's id. Joining twice does no harm.
export mutation join(edit db: State, edit tx: Tx, code: Text) -> Text {
  // It takes the house's current link, and puts the caller in.
  claim if succeeds {
    (old db).houses.get(result)?.invitation_code == code
      and db.houses.get(result) is some(saved)
      and saved.housemates.has(tx.user_id)
  }

  // A newcomer is shown with their account's own address.
  claim if succeeds
      and (old db).houses.get(result) is some(was)
      and not was.housemates.has(tx.user_id) {
    access.address(db, tx.user_id, result, tx.user_id) == tx.members.get(tx.user_id)?.name
  }

  (id, house) = access.invited_house(db, tx.user_id, code)
  if not house.housemates.has(tx.user_id) {
    access.check_may_enter_another(db, tx.user_id)
    db.houses.put(id, House { ..house, housemates: house.housemates + [tx.user_id] })
    account.share_address(edit db, tx, id)
  }

  id
}

export mutation replace_link(edit db: State, edit tx: Tx, id: Text) {
  house = access.house(db, tx.user_id, id, :manage)
  db.houses.put(id, House { ..house, invitation_code: tx.new_id() })
}

export mutation leave(edit db: State, edit tx: Tx, id: Text) {
  house = access.house(db, tx.user_id, id, :leave)
  save_without(edit db, id, house, tx.user_id, tx.now)
}

// This replaces the link too, or they could come straight back.
export mutation remove(edit db: State, edit tx: Tx, id: Text, user_id: Text) {
  claim if succeeds {
    db.houses.get(id) is some(saved) and not saved.housemates.has(user_id)
  }

  house = access.house(db, tx.user_id, id, :manage)
  if user_id == house.host_id() { fail calls.invalid("The host can't be removed.") }
  if not house.housemates.has(user_id) { fail calls.not_found("They've already left the house.") }
  save_without(edit db, id, House { ..house, invitation_code: tx.new_id() }, user_id, tx.now)
}

// The others keep their figures, but will have to confirm whoever takes the place.
fn save_without(edit db: State, id: Str, house: House, user_id: Str, now: Moment) {
  db.answers.remove((id, user_id))
  db.addresses.remove((id, user_id))
  _ = db.confirmations.remove_range(:under(id))
  staying = house.housemates.filter(other => other != user_id)

  // So they keep their order, and nobody is in twice who wasn't already.
  prove house.housemates.filter(other => staying.has(other)) == staying
  prove staying.filter(other => not house.housemates.has(other)).is_empty()
  prove if are_distinct(house.housemates) { are_distinct(staying) }
  db.houses.put(id, House { ..house, housemates: staying, someone_left_at: now })
}

spec fn are_distinct(ids: [Text]) -> Bool {
  every later in 0..ids.size {
    every earlier in 0..later { ids[earlier] != ids[later] }
  }
}
