// What's true of the saved data as a whole. `State.rules` proves that every change keeps it so, and
// the proofs about what people are sent start from it.
import ./access
import ./state { House, Outcome, State }

pub spec fn is_valid(db: State) -> Bool {
  has_no_repeats(db)
    and has_valid_answers(db)
    and has_valid_outcomes(db)
    and has_no_overdue_reveal(db)
}

pub proof fn new_state_is_valid() { claim is_valid(State {}) }

// Nobody is in a house twice.
spec fn has_no_repeats(db: State) -> Bool {
  every id: Text {
    if db.houses.row(id) is some(house) {
      every later in 0..house.housemates.size {
        every earlier in 0..later { house.housemates[earlier] != house.housemates[later] }
      }
    }
  }
}

// Each answer is a housemate's, and fits the rent and the rooms as they are now.
pub spec fn has_valid_answers(db: State) -> Bool {
  every key: (Text, Text) {
    (id, user_id) = key
    if db.answers.row(key) is not none {
      access.own_figures(db, user_id, id) is some(sealed)
        and db.houses.row(id) is some(house)
        and house.housemates.has(user_id)
        and sealed.size == house.details.terms.rooms.size
        and sealed.sum() == house.details.terms.total.units
    }
  }
}

// No house is left unrevealed with everyone's figures and confirmations.
spec fn has_no_overdue_reveal(db: State) -> Bool {
  every id: Text {
    if db.is_everyone_ready(id) { db.outcomes.row(id) is not none }
  }
}

// Each result is that of a full house, and has just the figures that its housemates sealed.
spec fn has_valid_outcomes(db: State) -> Bool {
  every id: Text {
    if db.outcomes.row(id) is some(outcome) {
      db.houses.row(id) is some(house)
        and is_fair(outcome, house)
        and (house.details.method != :no_envy or has_no_envy(outcome))
        and every person, user_id in house.housemates {
          access.own_figures(db, user_id, id) == outcome.figures.get(person)
        }
    }
  }
}

// Everyone has a room of their own, the rents make the total, and none is over its payer's figure.
spec fn is_fair(outcome: Outcome, house: House) -> Bool {
  (people, rooms, rents) = (house.housemates.size, outcome.split.rooms, outcome.split.rents)
  people == house.details.terms.rooms.size
    and outcome.figures.size == people
    and rooms.size == people
    and rents.size == people
    and rents.sum() == house.details.terms.total.units
    and every person in 0..people {
      outcome.figures[person].get(rooms[person]) is some(figure)
        and rents[person] <= figure
        and every earlier in 0..person { rooms[earlier] != rooms[person] }
    }
}

// By anyone's own figures, no other room at its rent beats theirs by more than a cent.
spec fn has_no_envy(outcome: Outcome) -> Bool {
  every person in 0..outcome.figures.size {
    every other in 0..outcome.figures.size {
      gain(outcome, person, other) <= gain(outcome, person, person) + 1
    }
  }
}

// `is_fair` says that none of these is missing.
spec fn gain(outcome: Outcome, person: Int, occupant: Int) -> Int {
  figure = outcome.figures.get(person)?.get(outcome.split.rooms.get(occupant) else 0) else 0
  figure - (outcome.split.rents.get(occupant) else 0)
}
