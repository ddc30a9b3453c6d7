// Setting up a house, and the list of one's own.
import calls
import unicode
import server/backend { Tx, User }
import ../share/terms { Details, Room }
import ./access
import ./state { House, State }

// All that one housemate may see of a house.
pub data HouseView { key id: Text, details: Details }

export query mine(user: User, db: State) -> List<HouseView> {
  access.own_house_ids(db, user).map(id => one(user, db, id))
}

export query one(user: User, db: State, id: Text) -> HouseView {
  HouseView { id, details: access.house(db, user, id).details }
}

// Returns the new house's id.
export mutation create(user: User, edit db: State, edit tx: Tx, details: Details) -> Text {
  check_rooms_differ(details.terms.rooms)
  id = tx.new_id()
  db.houses.insert(id, House { details, housemates: [user.id] })
  id
}

// People know a room by its name, so a result with two of the same would settle nothing.
fn check_rooms_differ(rooms: [Room]) {
  for position, room in rooms {
    name = unicode.name_key(room.name)
    if rooms[..position].any(other => other.id == room.id or unicode.name_key(other.name) == name) {
      fail calls.invalid("That room is already listed.", field: "terms.rooms[{position}].name")
    }
  }
}
