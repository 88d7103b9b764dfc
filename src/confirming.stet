// The operator confirms a load, which makes it a trip and fixes its shares.
import calls { Seen }
import time
import server/backend { Staff, Tx }
import ../share/days
import ../share/neighborhoods { Neighborhood }
import ./access
import ./filling { Load }
import ./lines
import ./state { State, Trip }

pub data QuotedShare { request_id: Text, liters: Int, share: Int }

// What the operator agrees to by confirming a load.
pub data Quote { neighborhood: Neighborhood, capacity: Int, shares: List<QuotedShare> }

pub fn Quote.new(neighborhood: Neighborhood, load: Load) -> Quote {
  claim result.neighborhood == neighborhood and result.capacity == load.capacity
  claim result.shares.map(it => (it.request_id, it.liters, it.share))
    == load.parts.map(part => (part.tank.request_id, Int(part.tank.liters), part.share))

  shares = load.parts.map(part => QuotedShare {
    request_id: part.tank.request_id,
    liters: part.tank.liters,
    share: part.share,
  })

  Quote { neighborhood, capacity: load.capacity, shares }
}

// Returns the trip's id.
export mutation confirm(
  staff: Staff,
  edit db: State,
  edit tx: Tx,
  seen: Seen<Quote>,
  day: time.Date,
) -> Text {
  // The trip has just the shares that the operator was shown, on the day that they chose.
  claim if succeeds {
    db.trips.row(result) is some(trip)
      and Quote(trip.neighborhood, trip.load) == seen.value
      and trip.day == day
  }

  // Nothing else stands in the way of a fair confirmation.
  claim if (old db).reviews.row(seen.value.neighborhood.name) is none
      and check_day(day, (old tx).now) returns _
      and load_as_seen(old db, seen) returns load
      and check_nobody_is_disabled(old db, old tx, load) returns _
      and load.parts.all(part => access.can_afford(old db, staff, part)) {
    succeeds
  }

  neighborhood = seen.value.neighborhood
  load = load_as_seen(db, seen)
  if db.reviews.has(neighborhood.name) {
    fail calls.invalid("A household has withdrawn. Review the new shares before you confirm.")
  }

  if not load.parts.all(part => access.can_afford(db, staff, part)) {
    fail calls.invalid("A household in this load can't afford its share.")
  }

  check_nobody_is_disabled(db, tx, load)
  check_day(day, tx.now)
  trip_id = tx.new_id()
  db.set_stages(load, :confirmed(trip_id))
  db.trips.insert(trip_id, Trip { neighborhood, day, load })
  trip_id
}

// The quote comes from the browser, so it only picks among the loads that the server has filled.
fn load_as_seen(db: State, seen: Seen<Quote>) -> Load {
  claim succeeds == lines.loads_in(db, seen.value.neighborhood)
    .any(load => Quote(seen.value.neighborhood, load) == seen.value)
  claim if succeeds { lines.loads_in(db, seen.value.neighborhood).has(result) }
  claim if succeeds { Quote(seen.value.neighborhood, result) == seen.value }
  claim if succeeds {
    every part in result.parts { lines.is_waiting(db, seen.value.neighborhood, part.tank) }
  }

  neighborhood = seen.value.neighborhood
  lines.loads_in(db, neighborhood).first_where(load => Quote(neighborhood, load) == seen.value)
    else fail calls.invalid(
      "This load has changed since you saw it. Look at it again before you confirm."
    ).with_code("changed_elsewhere")
}

// An earlier release let the operator put such a request back, so one may still be in line.
fn check_nobody_is_disabled(db: State, tx: Tx, load: Load) {
  has_disabled = load.parts.any(part => {
    db.requests.get(part.tank.request_id) is some(request) and access.is_disabled(tx, request)
  })

  if has_disabled {
    fail calls.invalid("A household in this load has a disabled account. Set it aside first.")
  }
}

pub fn check_day(day: time.Date, now: Moment) {
  today = days.today_in_dakar(now)
  if day < today {
    fail calls.invalid("That day has already passed.", field: "day")
  }

  if day > days.last_day_to_book(today) {
    fail calls.invalid("Choose a day in the next 90 days.", field: "day")
  }
}
