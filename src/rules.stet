// The tests behind `State.rules`. Each compares the saved data before and after one change, which
// `user_id` made, and looks only at the rows that differ.
import ./access
import ./state { House, State }

pub fn only_host_manages(before: State, after: State, user_id: Str) -> Bool {
  after.houses.all_changes(
    before.houses,
    (_, old_house, new_house) => match (old_house, new_house) {
      (some(was), some(now)) => was.host_id() == now.host_id()
        and (was.host_id() == user_id or only_came_or_went(was, now, user_id))
      (some(house), none) | (none, some(house)) => house.host_id() == user_id
      (none, none) => true
    },
  )
}

fn only_came_or_went(was: House, now: House, user_id: Str) -> Bool {
  was.details == now.details
    and was.invitation_code == now.invitation_code
    and was.housemates.all(id => id == user_id or now.housemates.has(id))
}

pub fn people_join_by_themselves(before: State, after: State, user_id: Str) -> Bool {
  after.houses.all_changes(before.houses, (_, old_house, new_house) => {
    now = new_house else return true
    now.housemates.all(id => id == user_id or (old_house is some(was) and was.housemates.has(id)))
  })
}

// The host can clear someone's figures, by removing them or changing the terms.
pub fn only_own_figures(before: State, after: State, user_id: Str) -> Bool {
  after.answers.all_changes(before.answers, (key, _, new_answer) => {
    (house_id, owner_id) = key
    match new_answer {
      some(sealed) => owner_id == user_id and sealed.owner == user_id
      none => owner_id == user_id or before.houses.get(house_id)?.host_id() == user_id
    }
  })
}

pub fn figures_divide_the_total(before: State, after: State) -> Bool {
  after.answers.all_changes(before.answers, (key, _, _) => {
    (house_id, owner_id) = key
    figures = access.own_figures(after, owner_id, house_id) else return true
    house = after.houses.get(house_id) else return false
    house.housemates.has(owner_id) and house.details.terms.is_divided_by(figures)
  })
}

pub fn no_stale_figures(before: State, after: State) -> Bool {
  after.houses.all_changes(before.houses, (id, old_house, new_house) => {
    was = old_house else return true
    was.housemates.all(user_id => {
      not after.has_answered(id, user_id)
        or (new_house is some(now)
          and now.details.terms == was.details.terms
          and now.housemates.has(user_id))
    })
  })
}
