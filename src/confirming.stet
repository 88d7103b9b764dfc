// The operator confirms a load, which makes it a trip and fixes its shares.
import calls { Seen }
import time
import server/backend { Staff, Tx }
import ../share/days
import ../share/neighborhoods { Neighborhood }
import ./access
import ./filling { Load }
import ./lines
import ./state { State, Trip }
import ./suggestions

pub data QuotedShare { request_id: Text, liters: Int, share: Int }

// What the operator agrees to by confirming a load. The same households can be an ordinary load at
// one moment and the suggestion at the next, and only a suggestion passes anyone over.
pub data Quote {
  neighborhood: Neighborhood,
  capacity: Int,
  shares: List<QuotedShare>,
  is_suggestion: Bool = false,
}

pub fn Quote.new(neighborhood: Neighborhood, load: Load, is_suggestion: Bool = false) -> Quote {
  claim result.neighborhood == neighborhood and result.capacity == load.capacity
  claim result.is_suggestion == is_suggestion
  claim result.shares.map(it => (it.request_id, it.liters, it.share))
    == load.parts.map(part => (part.tank.request_id, Int(part.tank.liters), part.share))

  shares = load.parts.map(part => QuotedShare {
    request_id: part.tank.request_id,
    liters: part.tank.liters,
    share: part.share,
  })

  Quote { neighborhood, capacity: load.capacity, shares, is_suggestion }
}

// Returns the trip's id.
export mutation confirm(
  staff: Staff,
  edit db: State,
  edit tx: Tx,
  seen: Seen<Quote>,
  day: time.Date,
) -> Text {
  // The trip has just the shares that the operator was shown, on the day that they chose.
  claim if succeeds {
    db.trips.row(result) is some(trip)
      and Quote(trip.neighborhood, trip.load, is_suggestion: seen.value.is_suggestion) == seen.value
      and trip.day == day
  }

  // Nothing else stands in the way of a fair confirmation.
  claim if (old db).reviews.row(seen.value.neighborhood.name) is none
      and check_day(day, (old tx).now) returns _
      and load_as_seen(old db, seen) returns (load, _)
      and check_nobody_is_disabled(old db, old tx, load) returns _
      and load.parts.all(part => access.can_afford(old db, staff, part)) {
    succeeds
  }

  neighborhood = seen.value.neighborhood
  (load, passed_over_ids) = load_as_seen(db, seen)
  if db.reviews.has(neighborhood.name) {
    fail calls.invalid("A household has withdrawn. Review the new shares before you confirm.")
  }

  if not load.parts.all(part => access.can_afford(db, staff, part)) {
    fail calls.invalid("A household in this load can't afford its share.")
  }

  check_nobody_is_disabled(db, tx, load)
  check_day(day, tx.now)
  trip_id = tx.new_id()
  db.set_stages(load, :confirmed(trip_id))
  db.trips.insert(trip_id, Trip { neighborhood, day, load, passed_over_ids })
  trip_id
}

// The quote comes from the browser, so it only picks among the loads that the server has filled or
// suggested. This returns that load, and whom it passes over.
fn load_as_seen(db: State, seen: Seen<Quote>) -> (Load, List<Text>) {
  spec place = seen.value.neighborhood
  claim succeeds
    == (lines.loads_in(db, place).any(load => Quote(place, load) == seen.value)
      or (suggestions.search_in(db, place) is :found(load, _)
        and Quote(place, load, is_suggestion: true) == seen.value))
  claim if succeeds {
    if seen.value.is_suggestion {
      suggestions.search_in(db, place) == :found(result.0, result.1)
    } else {
      lines.loads_in(db, place).has(result.0) and result.1.is_empty()
    }
  }

  claim if succeeds {
    Quote(place, result.0, is_suggestion: seen.value.is_suggestion) == seen.value
  }

  claim if succeeds {
    every part in result.0.parts { lines.is_waiting(db, place, part.tank) }
  }

  neighborhood = seen.value.neighborhood
  if seen.value.is_suggestion
      and suggestions.search_in(db, neighborhood) is :found(load, passed_over_ids)
      and Quote(neighborhood, load, is_suggestion: true) == seen.value {
    return (load, passed_over_ids)
  }

  load = lines.loads_in(db, neighborhood).first_where(it => Quote(neighborhood, it) == seen.value)
    else fail calls.invalid(
      "This load has changed since you saw it. Look at it again before you confirm."
    ).with_code("changed_elsewhere")
  (load, [])
}

// An earlier release let the operator put such a request back, so one may still be in line.
fn check_nobody_is_disabled(db: State, tx: Tx, load: Load) {
  has_disabled = load.parts.any(part => {
    db.requests.get(part.tank.request_id) is some(request)
      and access.is_disabled(tx.members, request)
  })

  if has_disabled {
    fail calls.invalid("A household in this load has a disabled account. Set it aside first.")
  }
}

pub fn check_day(day: time.Date, now: Moment) {
  today = days.today_in_dakar(now)
  if day < today {
    fail calls.invalid("That day has already passed.", field: "day")
  }

  if day > days.last_day_to_book(today) {
    fail calls.invalid("Choose a day in the next 90 days.", field: "day")
  }
}
