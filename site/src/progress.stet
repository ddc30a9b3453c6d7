// How far a house has got toward its reveal.
import locale
import ../../src/houses { HouseView }

pub fn is_full(house: HouseView) -> Bool { house.housemates.size == house.details.terms.rooms.size }

// Whether its viewer has sealed their figures, and confirmed who is in it.
pub fn is_ready(house: HouseView) -> Bool {
  house.housemates.any(person => person.is_you and person.has_confirmed)
}

// Whether its viewer's confirmation would bring the reveal.
pub fn is_last(house: HouseView) -> Bool {
  is_full(house) and house.housemates.all(person => person.is_you or person.has_confirmed)
}

// Nobody can confirm while a place is free, so until then it waits for no confirmation.
pub fn waiting_for(house: HouseView) -> Text {
  var awaited = house.housemates
    .filter(person => if is_full(house) {
      not person.has_confirmed
    } else {
      not person.has_answered
    })
    .sorted_by(person => not person.is_you)
    .map(person => if person.is_you { Text("you") } else { person.name })
  free_places = house.details.terms.rooms.size - house.housemates.size
  if free_places > 0 { awaited.push("{free_places} more to join") }
  "Waiting for {locale.list(awaited)}"
}
