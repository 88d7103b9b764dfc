// The conditions behind `State.rules`, in the groups that state.stet has them in. Each compares the
// State before a change with the State after it, and reads only the rows that changed.
import server/members { Members }
import server/private_rows { Private }
import server/store
import ./lines
import ./roles { Role }
import ./state { Stage, State }
import ./suggestions

// ## Requests

// A request that comes or goes has no volume on one side, so that counts as a change too.
pub fn requests_are_own(before: State, after: State, user_id: Str) -> Bool {
  after.requests.all_changes(before.requests, (_, old_request, new_request) => {
    is_same_volume = old_request?.liters == new_request?.liters
    is_same_volume or (old_request?.household_id else new_request?.household_id else "") == user_id
  })
}

pub fn only_households_ask(before: State, after: State, accounts: Members) -> Bool {
  after.requests.all_changes(before.requests, (_, old_request, new_request) => {
    (none, some(now)) = (old_request, new_request) else return true
    (accounts.get(now.household_id)?.role else 0) < Role.operator.rank()
  })
}

pub fn places_are_fixed(before: State, after: State) -> Bool {
  after.requests.all_changes(before.requests, (_, old_request, new_request) => {
    (some(was), some(now)) = (old_request, new_request) else return true
    was.household_id == now.household_id
      and was.neighborhood == now.neighborhood
      and was.asked_at == now.asked_at
  })
}

// The line is in order of id, so this is what makes that the order of age.
pub fn newcomers_go_last(before: State, after: State) -> Bool {
  after.requests.all_changes(before.requests, (id, old_request, _) => {
    old_request is not none or before.requests.all().after(id).limit(1).count() == 0
  })
}

// A household can only enter the line or ask to come back, and can't move anyone else's request.
// Asking keeps the reason, which decides whether it may later rejoin by itself.
pub fn only_rejoins(before: State, after: State, user_id: Str) -> Bool {
  after.requests.all_changes(before.requests, (_, old_request, new_request) => {
    now = new_request else return true
    is_asking = now.stage is :asking_back(reason) and old_request?.aside_reason() == reason
    old_request?.stage == now.stage
      or ((now.stage is :waiting or is_asking) and now.household_id == user_id)
  })
}

// Its share is the one that it has once it's back, and its limit is the one that's then saved.
pub fn returns_are_allowed(before: State, after: State, is_operator: Bool) -> Bool {
  after.requests.all_changes(before.requests, (id, old_request, new_request) => {
    (some(was), some(now)) = (old_request, new_request) else return true
    reason = was.aside_reason() else return true
    if now.stage is not :waiting or is_operator { return true }
    reason is :over_limit
      and lines.share_of(after, now.neighborhood, id) is some(share)
      and saved_limit(after, id) is some(limit)
      and share <= limit
  })
}

// A household that acts for itself has signed in, so this is about what others do to it.
pub fn disabled_stay_out(before: State, after: State, accounts: Members, user_id: Str) -> Bool {
  after.requests.all_changes(before.requests, (_, old_request, new_request) => {
    now = new_request else return true
    is_entering = now.stage is :waiting | :confirmed(_) and old_request?.stage != now.stage
    not is_entering
      or now.household_id == user_id
      or accounts.get(now.household_id)?.disabled != true
  })
}

// ## Limits, addresses and phone numbers

pub fn rows_are_own<T: store.Row + Equal + Copy + Owned>(
  before: store.Table<Text, Private<T>>,
  after: store.Table<Text, Private<T>>,
  user_id: Str,
) -> Bool {
  after.all_old_rows(before, row => row.owner == user_id)
    and after.all_new_values(before, row => row.owner, owner => owner == user_id)
}

pub fn secrets_go_too(before: State, after: State) -> Bool {
  after.requests.all_changes(before.requests, (id, _, request) => {
    request is not none or not (after.limits.has(id) or after.contacts.has(id))
  })
}

// An earlier release may have saved a longer number, so this is only about rows that change.
pub fn new_phones_have_7_to_15_digits(before: State, after: State) -> Bool {
  do_contacts_pass = after.contacts.all_changes(before.contacts, (_, _, new_row) => {
    stored = new_row else return true
    stored.read(private_rows.read_as(stored.owner)) is some(contact)
      and has_7_to_15_digits(contact.phone)
  })

  truck = after.truck else return do_contacts_pass
  do_contacts_pass and (after.truck == before.truck or has_7_to_15_digits(truck.phone))
}

// This only counts, since the type `Phone` sees to the other characters.
fn has_7_to_15_digits(phone: Str) -> Bool { 7 <= phone.bytes.count(byte => byte.is_digit()) <= 15 }

// ## Confirming

pub fn shares_are_within_limits(before: State, after: State) -> Bool {
  after.trips.all_new_values(
    before.trips,
    trip => trip.load,
    load => {
      load.parts.all(part => {
        saved_limit(after, part.tank.request_id) is some(limit) and part.share <= limit
      })
    },
  )
}

fn saved_limit(db: State, request_id: Str) -> Int? {
  stored = try db.limits.get(request_id)
  try stored.read(private_rows.read_as(stored.owner))
}

// Load's own `where` keeps its volume within its capacity, and its shares adding up to its price.
pub fn trips_match_the_truck(before: State, after: State) -> Bool {
  after.trips.all_new_values(
    before.trips,
    trip => trip.load,
    load => {
      before.truck is some(truck) and load.capacity == truck.capacity and load.price == truck.price
    },
  )
}

pub fn trips_take_waiting_neighbors(before: State, after: State) -> Bool {
  after.trips.all_changes(before.trips, (trip_id, old_trip, new_trip) => {
    (none, some(trip)) = (old_trip, new_trip) else return true
    trip.load.parts.all(part => {
      before.requests.get(part.tank.request_id) is some(was)
        and was.stage is :waiting
        and was.neighborhood == trip.neighborhood
        and was.liters == part.tank.liters
        and after.requests.get(part.tank.request_id)?.stage == Stage.confirmed(trip_id)
    })
  })
}

// So all that lines.stet claims of a neighborhood's loads, or suggestions.stet of its suggestion,
// was true of each trip when it was made.
pub fn trips_come_from_the_line(before: State, after: State) -> Bool {
  after.trips.all_changes(before.trips, (_, old_trip, new_trip) => {
    (none, some(trip)) = (old_trip, new_trip) else return true
    (lines.loads_in(before, trip.neighborhood).has(trip.load) and trip.passed_over_ids.is_empty())
      or suggestions.search_in(before, trip.neighborhood) == :found(trip.load, trip.passed_over_ids)
  })
}

// ## Reviews

pub fn withdrawals_call_for_review(before: State, after: State) -> Bool {
  after.requests.all_changes(before.requests, (_, old_request, new_request) => {
    if new_request is not none { return true }
    was = old_request else return true
    place = was.neighborhood.name
    was.stage is not :waiting or after.reviews.has(place) or after.waiting_count(place) == 0
  })
}

pub fn reviews_end_when_nobody_is_left(before: State, after: State) -> Bool {
  after.requests.all_changes(before.requests, (_, old_request, new_request) => {
    (some(was), none) = (old_request, new_request) else return true
    place = was.neighborhood.name
    after.has_anyone_left(place) or not after.reviews.has(place)
  })
}

// Reviewing is a step of its own, so it can't be a side effect of something else that they do.
pub fn only_operators_review(before: State, after: State, is_operator: Bool) -> Bool {
  is_all_else_kept = after.truck == before.truck
    and after.requests.all_changes(before.requests, (_, _, _) => false)
    and after.trips.all_changes(before.trips, (_, _, _) => false)

  after.reviews.all_changes(before.reviews, (place, _, review) => {
    review is not none or (is_operator and is_all_else_kept) or not after.has_anyone_left(place)
  })
}

pub fn trips_wait_for_review(before: State, after: State) -> Bool {
  after.trips.all_new_values(
    before.trips,
    trip => trip.neighborhood,
    neighborhood => { not before.reviews.has(neighborhood.name) },
  )
}

// ## After confirming

// Every trip that's still to go fits the truck as it is now. An earlier release may have saved one
// that doesn't, so this isn't among the invariants, which would keep the server from starting.
pub spec fn trips_fit_the_truck(db: State) -> Bool {
  every id: Text {
    if db.trips.row(id) is some(trip) and not trip.is_done {
      db.truck is some(truck) and trip.load.liters() <= truck.capacity
    }
  }
}

pub fn truck_keeps_room(before: State, after: State) -> Bool {
  capacity = after.truck?.capacity else 0
  capacity >= (before.truck?.capacity else 0)
    or after.upcoming_trips().all(trip => trip.load.liters() <= capacity)
}

pub fn loads_are_fixed(before: State, after: State) -> Bool {
  after.trips.all_changes(before.trips, (_, old_trip, new_trip) => {
    (some(was), some(now)) = (old_trip, new_trip) else return true
    was.load == now.load and was.neighborhood == now.neighborhood
  })
}

pub fn passing_over_is_fixed(before: State, after: State) -> Bool {
  after.trips.all_changes(before.trips, (_, old_trip, new_trip) => {
    (some(was), some(now)) = (old_trip, new_trip) else return true
    was.passed_over_ids == now.passed_over_ids
  })
}

pub fn only_unused_trips_go(before: State, after: State) -> Bool {
  after.trips.all_changes(before.trips, (_, old_trip, new_trip) => {
    was = old_trip else return true
    if was.is_done {
      new_trip?.is_done == true
    } else {
      new_trip is not none or was.paid_ids.is_empty()
    }
  })
}

// A request only leaves its trip if that's canceled.
pub fn confirmed_requests_are_fixed(before: State, after: State) -> Bool {
  after.requests.all_changes(before.requests, (_, old_request, new_request) => {
    trip_id = old_request?.trip_id() else return true
    new_request?.liters == old_request?.liters
      and (new_request?.trip_id() == trip_id or not after.trips.has(trip_id))
  })
}

pub fn confirmed_limits_are_fixed(before: State, after: State) -> Bool {
  after.limits.all_changes(before.limits, (id, _, _) => before.requests.get(id)?.trip_id() is none)
}
