// How the saved requests, trips, limits and contacts agree with one another. `is_valid` says it of
// all the rows, and the functions below it are the checks that `State.invariants` runs.
import ./fairness { is_shared_by_volume }
import ./filling { Load }
import ./shares { Tank }
import ./state { Stage, State, Trip }

pub spec fn is_valid(db: State) -> Bool {
  requests_have_secrets(db)
    and requests_are_on_their_trips(db)
    and trips_have_their_requests(db)
    and trips_are_fair(db)
}

spec fn requests_have_secrets(db: State) -> Bool {
  every id: Text {
    if db.requests.row(id) is some(request) {
      db.limits.row(id)?.owner == request.household_id
        and db.contacts.row(id)?.owner == request.household_id
    } else {
      db.limits.row(id) is none and db.contacts.row(id) is none
    }
  }
}

spec fn requests_are_on_their_trips(db: State) -> Bool {
  every id: Text {
    if db.requests.row(id)?.trip_id() is some(trip_id) {
      db.trips.row(trip_id) is some(trip)
        and any part in trip.load.parts { part.tank.request_id == id }
    }
  }
}

spec fn trips_have_their_requests(db: State) -> Bool {
  every trip_id: Text {
    if db.trips.row(trip_id) is some(trip) {
      every part in trip.load.parts {
        db.requests.row(part.tank.request_id) is some(request)
          and request.stage
            == (if trip.is_done { Stage.emptied(trip_id) } else { Stage.confirmed(trip_id) })
          and request.liters == part.tank.liters
          and request.neighborhood == trip.neighborhood
      }
    }
  }
}

spec fn trips_are_fair(db: State) -> Bool {
  every trip_id: Text {
    if db.trips.row(trip_id) is some(trip) {
      trip.load.parts.all_distinct(part => part.tank.request_id) and is_shared_by_volume(trip.load)
    }
  }
}

// Nobody is on two trips for one request, or twice on one.
pub proof fn nobody_is_booked_twice(
  db: State,
  trip_id: Text,
  other_id: Text,
  at: Int,
  other_at: Int,
) {
  require is_valid(db)

  claim if db.trips.row(trip_id)?.load.parts.get(at) is some(part)
      and db.trips.row(other_id)?.load.parts.get(other_at) is some(other)
      and part.tank.request_id == other.tank.request_id {
    trip_id == other_id and at == other_at
  }
}

pub proof fn new_state_is_valid() { claim is_valid(State {}) }

// ## The checks
// Each reads only the rows that changed, and at a start that's all of them.

pub fn check_secrets(before: State, after: State) -> Bool {
  after.requests.all_changes(before.requests, (id, _, _) => has_own_secrets(after, id))
    and after.limits.all_changes(before.limits, (id, _, _) => has_own_secrets(after, id))
    and after.contacts.all_changes(before.contacts, (id, _, _) => has_own_secrets(after, id))
}

fn has_own_secrets(db: State, id: Str) -> Bool {
  request = db.requests.get(id) else return not (db.limits.has(id) or db.contacts.has(id))
  db.limits.get(id)?.owner == request.household_id
    and db.contacts.get(id)?.owner == request.household_id
}

pub fn check_requests(before: State, after: State) -> Bool {
  after.requests.all_changes(before.requests, (id, _, _) => is_on_its_trip(after, id))
    and after.trips.all_old_rows(before.trips, trip => {
      trip.load.parts.all(part => is_on_its_trip(after, part.tank.request_id))
    })
}

fn is_on_its_trip(db: State, id: Str) -> Bool {
  trip_id = db.requests.get(id)?.trip_id() else return true
  db.trips.get(trip_id) is some(trip) and trip.load.part_for(id) is not none
}

pub fn check_trips(before: State, after: State) -> Bool {
  after.trips.all_changes(before.trips, (trip_id, _, new_trip) => {
    trip = new_trip else return true
    trip.load.parts.all(part => is_booked(after, trip_id, trip, part.tank))
  })
    and after.requests.all_changes(before.requests, (id, old_request, _) => {
      trip_id = old_request?.trip_id() else return true
      trip = after.trips.get(trip_id) else return true
      trip.load.parts.all(
        part => part.tank.request_id != id or is_booked(after, trip_id, trip, part.tank)
      )
    })
}

fn is_booked(db: State, trip_id: Str, trip: Trip, tank: Tank) -> Bool {
  request = db.requests.get(tank.request_id) else return false
  stage: Stage = if trip.is_done { :emptied(trip_id) } else { :confirmed(trip_id) }
  request.stage == stage
    and request.liters == tank.liters
    and request.neighborhood == trip.neighborhood
}

pub fn check_shares(before: State, after: State) -> Bool {
  // At a start, the proof needs this as a walk.
  if before.trips.size() == 0 { return has_only_fair_trips(after) }
  after.trips.all_new_values(before.trips, trip => trip.load, is_fair)
}

fn has_only_fair_trips(db: State) -> Bool {
  claim if result { trips_are_fair(db) }

  db.trips.all().to_list().all(((_, trip)) => is_fair(trip.load))
}

fn is_fair(load: Load) -> Bool {
  claim if result {
    load.parts.all_distinct(part => part.tank.request_id) and is_shared_by_volume(load)
  }

  volume = load.liters()
  load.parts.all(part => {
    0 <= part.share <= load.price
      and (part.share * volume - load.price * part.tank.liters).abs() < volume
      and load.parts.count(other => other.tank.request_id == part.tank.request_id) == 1
  })
}
