// The tests behind `State.rules`. Each compares the saved data before and after one change, which
// `user_id` made, and looks only at the rows that differ.
import ./access
import ./rounding { final_split }
import ./split { Split }
import ./state { House, Outcome, State, max_houses_each }

pub fn only_host_manages(before: State, after: State, user_id: Str) -> Bool {
  after.houses.all_changes(
    before.houses,
    (_, old_house, new_house) => match (old_house, new_house) {
      (some(was), some(now)) => was.host_id() == now.host_id()
        and (was.host_id() == user_id or only_came_or_went(was, now, user_id))
      (some(house), none) | (none, some(house)) => house.host_id() == user_id
      (none, none) => true
    },
  )
}

fn only_came_or_went(was: House, now: House, user_id: Str) -> Bool {
  was.details == now.details
    and was.invitation_code == now.invitation_code
    and was.terms_changed_at == now.terms_changed_at
    and was.method_changed_at == now.method_changed_at
    and was.housemates.all(id => id == user_id or now.housemates.has(id))
}

pub fn people_join_by_themselves(before: State, after: State, user_id: Str) -> Bool {
  after.houses.all_changes(before.houses, (_, old_house, new_house) => {
    now = new_house else return true
    now.housemates.all(id => id == user_id or (old_house is some(was) and was.housemates.has(id)))
  })
}

// Every other row but a name belongs to a house, so this limits all that an account can save, apart
// from a count in each house that it has left.
pub fn nobody_enters_too_many(before: State, after: State) -> Bool {
  after.houses.all_changes(before.houses, (_, old_house, new_house) => {
    now = new_house else return true
    now.housemates.all(id => {
      (old_house is some(was) and was.housemates.has(id))
        or after.houses.count_by(it => it.housemate, id) <= max_houses_each
    })
  })
}

// Those who stay keep their order, and a newcomer goes after them.
pub fn order_of_joining_is_kept(before: State, after: State) -> Bool {
  after.houses.all_changes(before.houses, (_, old_house, new_house) => {
    (some(was), some(now)) = (old_house, new_house) else return true
    stayed = was.housemates.filter(id => now.housemates.has(id))
    came = now.housemates.filter(id => not was.housemates.has(id))
    now.housemates == stayed + came
  })
}

// A proof starts from any rows at all, so this lets off a house that had a repeat already. None
// does, since a new house has no earlier row, and nor has any house when the server starts.
pub fn nobody_is_in_twice(before: State, after: State) -> Bool {
  after.houses.all_changes(before.houses, (_, old_house, new_house) => {
    now = new_house else return true
    not has_repeat(now.housemates) or (old_house is some(was) and has_repeat(was.housemates))
  })
}

fn has_repeat(ids: [Text]) -> Bool {
  claim result == any later in 0..ids.size {
    any earlier in 0..later { ids[earlier] == ids[later] }
  }

  for position, id in ids {
    if ids[..position].has(id) { return true }
  }

  false
}

// A newcomer can't go without one, but someone who joined before addresses were saved may.
pub fn addresses_go_with_their_owners(before: State, after: State, user_id: Str) -> Bool {
  are_own = after.addresses.all_changes(before.addresses, (key, _, new_address) => {
    (house_id, owner_id) = key
    is_in_house = after.houses.get(house_id) is some(house) and house.housemates.has(owner_id)
    match new_address {
      some(address) => is_in_house and owner_id == user_id and address.owner == user_id
      none => not is_in_house
    }
  })

  are_current = after.houses.all_changes(before.houses, (id, old_house, new_house) => {
    (were_in, are_in) = (old_house?.housemates else [], new_house?.housemates else [])
    are_in.all(person => were_in.has(person) or after.addresses.has((id, person)))
      and were_in.all(person => are_in.has(person) or not after.addresses.has((id, person)))
  })

  are_own and are_current
}

// The host can clear someone's figures, by removing them or changing the terms.
pub fn only_own_figures(before: State, after: State, user_id: Str) -> Bool {
  after.answers.all_changes(before.answers, (key, _, new_answer) => {
    (house_id, owner_id) = key
    match new_answer {
      some(sealed) => owner_id == user_id and sealed.owner == user_id
      none => owner_id == user_id or before.houses.get(house_id)?.host_id() == user_id
    }
  })
}

pub fn figures_divide_the_total(before: State, after: State) -> Bool {
  after.answers.all_changes(before.answers, (key, _, _) => {
    (house_id, owner_id) = key
    figures = access.own_figures(after, owner_id, house_id) else return true
    house = after.houses.get(house_id) else return false
    house.housemates.has(owner_id) and house.details.terms.is_divided_by(figures)
  })
}

pub fn no_stale_figures(before: State, after: State) -> Bool {
  after.houses.all_changes(before.houses, (id, old_house, new_house) => {
    was = old_house else return true
    was.housemates.all(user_id => {
      not after.has_answered(id, user_id)
        or (new_house is some(now)
          and now.details.terms == was.details.terms
          and now.housemates.has(user_id))
    })
  })
}

// Only you can take your figures back, so the host can't clear them without a reason.
pub fn figures_are_not_lost(before: State, after: State, user_id: Str) -> Bool {
  after.answers.all_changes(before.answers, (key, _, new_answer) => {
    (house_id, owner_id) = key
    if new_answer is not none or owner_id == user_id { return true }
    (some(was), some(now)) =
      (before.houses.get(house_id), after.houses.get(house_id)) else return true
    now.details.terms != was.details.terms or not now.housemates.has(owner_id)
  })
}

// So once a page's count is out of date, it's never right again.
pub fn revisions_only_go_forward(before: State, after: State, user_id: Str) -> Bool {
  are_counted = after.answers.all_changes(before.answers, (key, _, new_answer) => {
    (house_id, owner_id) = key
    is_taken_back = before.houses.get(house_id) is some(was)
      and after.houses.get(house_id) is some(now)
      and now.details.terms == was.details.terms
      and now.housemates.has(owner_id)
    (new_answer is none and not is_taken_back)
      or after.revision(house_id, owner_id) > before.revision(house_id, owner_id)
  })

  go_up = after.revisions.all_changes(before.revisions, (key, old_count, new_count) => {
    (house_id, owner_id) = key
    match new_count {
      some(count) => owner_id == user_id and count > (old_count else 0)
      none => not after.houses.has(house_id)
    }
  })

  are_counted and go_up
}

pub fn only_own_confirmation(before: State, after: State, user_id: Str) -> Bool {
  after.confirmations.all_changes(before.confirmations, (key, _, new_confirmation) => {
    (house_id, owner_id) = key
    agreed = new_confirmation else return true
    house = after.houses.get(house_id) else return false
    owner_id == user_id
      and after.has_answered(house_id, owner_id)
      and house.housemates.size == house.details.terms.rooms.size
      and agreed.housemates == house.housemates
      and agreed.method == house.details.method
      and agreed.is_rounded == house.details.is_rounded
  })
}

pub fn no_stale_confirmations(before: State, after: State) -> Bool {
  go_with_people = after.houses.all_changes(before.houses, (id, old_house, new_house) => {
    was = old_house else return true
    (new_house is some(now) and nobody_went(was, now) and has_same_method(was, now))
      or was.housemates.all(user_id => not after.confirmations.has((id, user_id)))
  })

  go_with_figures = after.answers.all_changes(
    before.answers,
    (key, _, new_answer) => new_answer is not none or not after.confirmations.has(key),
  )

  go_with_people and go_with_figures
}

pub fn confirmations_are_not_lost(before: State, after: State, user_id: Str) -> Bool {
  after.confirmations.all_changes(before.confirmations, (key, _, new_confirmation) => {
    (house_id, owner_id) = key
    if new_confirmation is not none or owner_id == user_id { return true }
    (some(was), some(now)) =
      (before.houses.get(house_id), after.houses.get(house_id)) else return true
    now.details.terms != was.details.terms
      or not has_same_method(was, now)
      or not nobody_went(was, now)
  })
}

fn nobody_went(was: House, now: House) -> Bool { was.housemates.all(id => now.housemates.has(id)) }

fn has_same_method(was: House, now: House) -> Bool {
  now.details.method == was.details.method and now.details.is_rounded == was.details.is_rounded
}

// This reads the rows itself, so that it shares no mistake with the code that decides on a reveal.
pub fn revealed_only_with_consent(before: State, after: State) -> Bool {
  after.outcomes.all_changes(before.outcomes, (id, _, _) => {
    house = after.houses.get(id) else return false
    house.housemates.all(owner_id => {
      after.confirmations.get((id, owner_id))?.housemates == house.housemates
    })
  })
}

// `outcome_follows_from_the_figures` says that the house's method is the one that's used.
pub fn rents_are_set_as_confirmed(before: State, after: State) -> Bool {
  after.outcomes.all_changes(before.outcomes, (id, _, _) => {
    house = after.houses.get(id) else return false
    house.housemates.all(payer_id => {
      after.confirmations.get((id, payer_id)) is some(agreed)
        and agreed.method == house.details.method
        and agreed.is_rounded == house.details.is_rounded
    })
  })
}

pub fn revealed_with_the_last_confirmation(before: State, after: State) -> Bool {
  after.outcomes.all_changes(before.outcomes, (id, _, _) => after.is_everyone_ready(id))
    and after.answers.all_changes(
      before.answers,
      (key, _, new) => new is none or not is_overdue(after, key.0),
    )
    and after.confirmations.all_changes(
      before.confirmations,
      (key, _, new) => new is none or not is_overdue(after, key.0),
    )
}

fn is_overdue(db: State, house_id: Str) -> Bool {
  db.is_everyone_ready(house_id) and not db.is_revealed(house_id)
}

pub fn reveal_is_final(before: State, after: State) -> Bool {
  after.outcomes.all_old_rows(before.outcomes, _ => false)
    and after.answers.all_changes(before.answers, (key, _, _) => not before.is_revealed(key.0))
    and after.houses.all_changes(
      before.houses,
      (id, old_house, _) => old_house is none or not before.is_revealed(id),
    )
}

pub fn rents_are_fair(before: State, after: State) -> Bool {
  after.outcomes.all_changes(before.outcomes, (id, _, new_outcome) => {
    outcome = new_outcome else return true
    house = after.houses.get(id) else return false
    outcome.split.rents.sum() == house.details.terms.total.units
      and nobody_overpays(after, id, house, outcome.split)
  })
}

// This goes by what each housemate sealed, and not by the result's copy of that.
fn nobody_overpays(db: State, house_id: Str, house: House, shares: Split) -> Bool {
  for person, user_id in house.housemates {
    sealed = access.own_figures(db, user_id, house_id) else return false
    (some(room), some(rent)) =
      (shares.rooms.get(person), shares.rents.get(person)) else return false
    figure = sealed.get(room) else return false
    if rent > figure { return false }
  }

  true
}

pub fn no_envy_is_kept(before: State, after: State) -> Bool {
  after.outcomes.all_changes(before.outcomes, (id, _, new_outcome) => {
    outcome = new_outcome else return true
    after.houses.get(id)?.details.method != :no_envy or leaves_no_envy(outcome)
  })
}

// Another room may be better by the odd cent.
fn leaves_no_envy(outcome: Outcome) -> Bool {
  (rooms, rents) = (outcome.split.rooms, outcome.split.rents)
  for person, says in outcome.figures {
    own_gain = says[rooms[person]] - rents[person]
    for other, room in rooms {
      if says[room] - rents[other] > own_gain + 1 { return false }
    }
  }

  true
}

pub fn outcome_follows_from_the_figures(before: State, after: State) -> Bool {
  after.outcomes.all_changes(before.outcomes, (id, _, new_outcome) => {
    outcome = new_outcome else return true
    house = after.houses.get(id) else return false
    access.all_figures(after, id) == outcome.figures
      and outcome.split == final_split(outcome.figures, house.details)
  })
}
