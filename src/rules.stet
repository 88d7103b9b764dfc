// The tests behind `State.rules`, which gives each of them its name. Each compares the State before
// a change with the State after it, and reads only the rows that changed.
import server/private_rows { Private }
import server/store
import ./state { State }

pub fn requests_are_own(before: State, after: State, user_id: Str) -> Bool {
  after.requests.all_changes(before.requests, (_, old_request, new_request) => {
    is_same_volume = old_request?.liters == new_request?.liters
    is_same_volume or (old_request?.household_id else new_request?.household_id else "") == user_id
  })
}

pub fn places_are_fixed(before: State, after: State) -> Bool {
  after.requests.all_changes(before.requests, (_, old_request, new_request) => {
    (some(was), some(now)) = (old_request, new_request) else return true
    was.household_id == now.household_id
      and was.neighborhood == now.neighborhood
      and was.asked_at == now.asked_at
  })
}

pub fn rows_are_own<T: store.Row + Equal + Copy + Owned>(
  before: store.Table<Text, Private<T>>,
  after: store.Table<Text, Private<T>>,
  user_id: Str,
) -> Bool {
  after.all_old_rows(before, row => row.owner == user_id)
    and after.all_new_values(before, row => row.owner, owner => owner == user_id)
}
