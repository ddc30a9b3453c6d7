// What a housemate sees of a house, and how its host sets it up, edits it and deletes it.
import calls { Edit }
import unicode
import server/backend { Tx, User }
import ../share/terms { Cents, Details, Room }
import ./access
import ./account
import ./state { House, Outcome, State }

pub data Housemate {
  key id: Text,
  name: Text,
  address: Text?,
  is_host: Bool,
  is_you: Bool,
  has_answered: Bool,
  has_confirmed: Bool,
}

// One housemate's part of the result. `room` is a position in the house's list of rooms, and
// `rounding` is how much of `rent` was added by rounding it.
pub data Share {
  person: Housemate,
  figures: List<Cents>,
  room: Int,
  sweetener: Int,
  rounding: Int,
  rent: Int,
}

pub data OutcomeView { shares: List<Share>, revealed_at: Moment }

// All that one housemate may see of a house.
pub data HouseView {
  key id: Text,
  details: Details,
  terms_changed_at: Moment?,
  method_changed_at: Moment?,
  someone_left_at: Moment?,
  housemates: List<Housemate>,
  may_manage: Bool,
  may_leave: Bool,
  invitation_code: Text?,
  own_figures: List<Cents>?,
  own_revision: Int,
  outcome: OutcomeView?,
}

export query mine(user: User, db: State) -> List<HouseView> {
  // It has each of the user's houses, just as `one` shows it.
  spec ids = access.own_house_ids(db, user.id)
  claim succeeds and result.size == ids.size
  claim if succeeds {
    every position, id in ids { identical(result[position], one(user, db, id)) }
  }

  access.own_house_ids(db, user.id).map(id => one(user, db, id))
}

export query one(user: User, db: State, id: Text) -> HouseView {
  // Every housemate is shown the house, and nobody else is.
  claim succeeds == (db.houses.get(id) is some(saved) and saved.housemates.has(user.id))

  // They're sent its rooms and its people in the saved order, and their own figures.
  claim if succeeds and db.houses.get(id) is some(saved) {
    result.id == id
      and result.details == saved.details
      and result.own_figures == access.own_figures(db, user.id, id)
      and result.own_revision == db.revision(id, user.id)
      and are_shown(db, user, id, saved.housemates, result.housemates)
  }

  // They're told truly who has answered and confirmed, by which the page warns of the reveal.
  claim if succeeds {
    every person in result.housemates {
      person.has_answered == (db.answers.get((id, person.id)) is not none)
        and person.has_confirmed == db.has_confirmed(id, person.id)
    }
  }

  // Only the host is sent the invitation link.
  claim if succeeds and result.invitation_code is not none {
    db.houses.get(id)?.host_id() == user.id
  }

  // They're sent a result just when one is saved, with each share beside the right person.
  claim if succeeds {
    match (db.outcomes.get(id), result.outcome) {
      (some(saved), some(sent)) => is_described(saved, result.housemates, sent.shares)
      (none, none) => true
      else => false
    }
  }

  house = access.house(db, user.id, id, :see)
  housemates = housemates_of(db, user, id, house)
  may_manage = access.may(db, user.id, id, :manage)
  HouseView {
    id,
    details: house.details,
    terms_changed_at: house.terms_changed_at,
    method_changed_at: house.method_changed_at,
    someone_left_at: house.someone_left_at,
    housemates,
    may_manage,
    may_leave: access.may(db, user.id, id, :leave),
    invitation_code: if may_manage { house.invitation_code } else { none },
    own_figures: access.own_figures(db, user.id, id),
    own_revision: db.revision(id, user.id),
    outcome: db.outcomes.get(id).map(outcome => describe(outcome, housemates)),
  }
}

// A name may have a number after it.
spec fn are_shown(db: State, viewer: User, id: Str, user_ids: [Text], shown: [Housemate]) -> Bool {
  shown.size == user_ids.size and every position, person in shown {
    person.id == user_ids[position]
      and person.name.starts_with(db.names.row(person.id) else "")
      and person.address == access.address(db, viewer.id, id, person.id)
      and person.is_you == (person.id == viewer.id)
  }
}

spec fn is_described(outcome: Outcome, housemates: [Housemate], shares: [Share]) -> Bool {
  shares.size == housemates.size and every position, share in shares {
    share.person == housemates[position]
      and outcome.figures.get(position) == share.figures
      and outcome.split.rooms.get(position) == share.room
      and outcome.split.sweetener(position) == share.sweetener
      and outcome.split.rounding(position) == share.rounding
      and outcome.split.rents.get(position) == share.rent
  }
}

fn housemates_of(db: State, user: User, id: Str, house: House) -> List<Housemate> {
  names = numbered(house.housemates.map(user_id => account.name_of(db, user_id)))
  List.filled_by(names.size, position => {
    user_id = house.housemates[position]
    Housemate {
      id: user_id,
      name: names[position],
      address: access.address(db, user.id, id, user_id),
      is_host: user_id == house.host_id(),
      is_you: user_id == user.id,
      has_answered: db.has_answered(id, user_id),
      has_confirmed: db.has_confirmed(id, user_id),
    }
  })
}

fn describe(outcome: Outcome, housemates: [Housemate]) -> OutcomeView {
  shares = List.filled_by(housemates.size, position => Share {
    person: housemates[position],
    figures: outcome.figures[position],
    room: outcome.split.rooms[position],
    sweetener: outcome.split.sweetener(position),
    rounding: outcome.split.rounding(position),
    rent: outcome.split.rents[position],
  })

  OutcomeView { shares, revealed_at: outcome.revealed_at }
}

// Tells apart housemates who have the same name. Someone may have a number in their own name, so
// this takes the first that's free.
fn numbered(names: [Text]) -> List<Text> {
  claim result.size == names.size
  claim every position, name in names { result[position].starts_with(name) }

  var shown = List<Text>(), taken = Set<Text>()
  for name in names {
    var label = copy name, number = 1
    while not taken.add(visible_key(label)) {
      number += 1
      label = "{name} ({number})"
    }

    shown.push(label)
  }

  shown
}

// For comparing names as a page shows them: a run of spaces as one, and some characters not at all.
fn visible_key(name: Str) -> Text {
  var visible = ""
  for char in name.chars {
    if not unicode.is_default_ignorable(char) { visible.push_char(char) }
  }

  unicode.name_key(unicode.words(visible).join(" "))
}

// Returns the new house's id.
export mutation create(edit db: State, edit tx: Tx, details: Details) -> Text {
  // The host is shown with their account's own address.
  claim if succeeds {
    access.address(db, tx.user_id, result, tx.user_id) == tx.members.get(tx.user_id)?.name
  }

  access.check_may_enter_another(db, tx.user_id)
  check_rooms_differ(details.terms.rooms)
  id = tx.new_id()
  db.houses.insert(id, House { details, housemates: [tx.user_id], invitation_code: tx.new_id() })
  account.share_address(edit db, tx, id)
  id
}

export query to_edit(user: User, db: State, id: Text) -> Details {
  access.house(db, user.id, id, :manage).details
}

export mutation update(edit db: State, edit tx: Tx, id: Text, change: Edit<Details>) -> Details {
  var house = access.house(db, tx.user_id, id, :manage)
  details = change.over(house.details)
  check_rooms_differ(details.terms.rooms)
  if details.terms.rooms.size < house.housemates.size {
    fail calls.invalid(
      "{house.housemates.size} people have joined. Remove one before you remove a room."
    )
  }

  if details.terms != house.details.terms {
    _ = db.answers.remove_range(:under(id))
    _ = db.confirmations.remove_range(:under(id))
    house.terms_changed_at = tx.now
  }

  if not house.details.has_method(details.method, details.is_rounded) {
    _ = db.confirmations.remove_range(:under(id))
    house.method_changed_at = tx.now
  }

  db.houses.put(id, House { ..house, details })
  details
}

export mutation delete(edit db: State, edit tx: Tx, id: Text) {
  _ = access.house(db, tx.user_id, id, :manage)
  _ = db.answers.remove_range(:under(id))
  _ = db.confirmations.remove_range(:under(id))
  _ = db.addresses.remove_range(:under(id))
  _ = db.revisions.remove_range(:under(id))
  db.houses.remove(id)
}

// People know a room by its name, so a result with two of the same would settle nothing.
fn check_rooms_differ(rooms: [Room]) {
  for position, room in rooms {
    name = visible_key(room.name)
    if rooms[..position].any(other => other.id == room.id or visible_key(other.name) == name) {
      fail calls.invalid("That room is already listed.", field: "terms.rooms[{position}].name")
    }
  }
}
