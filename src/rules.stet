// The tests behind `State.rules`. Each compares the saved data before and after one change, which
// `user_id` made, and looks only at the rows that differ.
import ./state { House, State }

pub fn only_host_manages(before: State, after: State, user_id: Str) -> Bool {
  after.houses.all_changes(
    before.houses,
    (_, old_house, new_house) => match (old_house, new_house) {
      (some(was), some(now)) => was.host_id() == now.host_id()
        and (was.host_id() == user_id or only_came_or_went(was, now, user_id))
      (some(house), none) | (none, some(house)) => house.host_id() == user_id
      (none, none) => true
    },
  )
}

fn only_came_or_went(was: House, now: House, user_id: Str) -> Bool {
  was.details == now.details
    and was.invitation_code == now.invitation_code
    and was.housemates.all(id => id == user_id or now.housemates.has(id))
}

pub fn people_join_by_themselves(before: State, after: State, user_id: Str) -> Bool {
  after.houses.all_changes(before.houses, (_, old_house, new_house) => {
    now = new_house else return true
    now.housemates.all(id => id == user_id or (old_house is some(was) and was.housemates.has(id)))
  })
}
