// The operator moves a trip, records who has paid for it, and finishes it or cancels it.
import calls { Seen }
import fields
import time
import server/backend { Staff, Tx }
import ../share/days
import ../share/neighborhoods { Neighborhood }
import ./access
import ./board { Household, household_for }
import ./confirming { check_day }
import ./state { database, State, Trip }

// What the operator's decisions about a trip depend on.
pub data Plan { id: Text, day: time.Date, is_done: Bool }

pub data Stop { household: Household, share: Int, is_paid: Bool }

pub Stop is fields.Fields

pub data TripSheet {
  plan: Plan,
  neighborhood: Neighborhood,
  capacity: Int,
  price: Int,
  stops: List<Stop>,
}

export query sheet(staff: Staff, db: State, id: Text) -> TripSheet {
  // What the operator collects from each household is its confirmed share.
  claim if succeeds {
    db.trips.row(id) is some(saved)
      and result.stops.map(stop => (stop.household.request_id, stop.share))
        == saved.load.parts.map(part => (part.tank.request_id, part.share))
  }

  trip = saved_trip(db, id)
  stops = trip.load.parts.map(part => Stop {
    household: household_for(db, staff, part.tank.request_id),
    share: part.share,
    is_paid: trip.paid_ids.has(part.tank.request_id),
  })

  TripSheet {
    plan: plan_of(id, trip),
    neighborhood: trip.neighborhood,
    capacity: trip.load.capacity,
    price: trip.load.price,
    stops,
  }
}

// The requests on a trip that's still to go whose households can't sign in to see its day. This
// isn't part of the sheet, since a query that takes `db` can't read accounts.
export query disabled_on(_: Staff, id: Text) -> List<Text> {
  (db, accounts) = (database.state(), database.members())
  trip = saved_trip(db, id)
  if trip.is_done { return [] }
  trip.load.parts.map(part => part.tank.request_id).filter(request_id => {
    db.requests.get(request_id) is some(request) and access.is_disabled(accounts, request)
  })
}

export mutation set_paid(_: Staff, edit db: State, request_id: Text, id: Text, is_paid: Bool) {
  var trip = saved_trip(db, id)
  if trip.load.part_for(request_id) is none {
    fail calls.not_found("That household isn't on this trip.")
  }

  trip.paid_ids.retain(other => other != request_id)
  if is_paid { trip.paid_ids.push(request_id) }
  db.trips.put(id, trip)
}

export mutation move_to(_: Staff, edit db: State, edit tx: Tx, seen: Seen<Plan>, day: time.Date) {
  trip = unfinished_trip(db, seen)
  check_day(day, tx.now)
  db.trips.put(seen.value.id, Trip { ..trip, day })
}

export mutation finish(_: Staff, edit db: State, edit tx: Tx, seen: Seen<Plan>) {
  (id, trip) = (seen.value.id, unfinished_trip(db, seen))
  if trip.day > days.today_in_dakar(tx.now) {
    fail calls.invalid("This trip's day hasn't come yet. If it went early, move it to today first.")
  }

  db.set_stages(trip.load, :emptied(id))
  db.trips.put(id, Trip { ..trip, is_done: true })
}

// Its households go back to their old places in line.
export mutation cancel(staff: Staff, edit db: State, edit tx: Tx, seen: Seen<Plan>) {
  trip = unfinished_trip(db, seen)
  if not trip.paid_ids.is_empty() {
    fail calls.invalid("Someone has paid for this trip. Pay them back, and untick them first.")
  }

  db.trips.remove(seen.value.id)
  for done, part in trip.load.parts {
    invariant every id: Text {
      (db.requests.row(id) is none) == ((old db).requests.row(id) is none)
    }

    invariant every id: Text {
      db.requests.row(id) == (old db).requests.row(id)
        or trip.load.parts.any(it => it.tank.request_id == id)
    }

    invariant every id: Text {
      db.requests.row(id)?.household_id == (old db).requests.row(id)?.household_id
    }

    invariant every i in 0..done {
      db.requests.row(trip.load.parts[i].tank.request_id)?.trip_id() is none
    }

    var request = db.requests.get(part.tank.request_id) else panic("a trip's requests are kept")
    request.stage = if access.is_disabled(tx.members, request) {
      :set_aside(:account_disabled)
    } else {
      :waiting
    }

    request.canceled_day = trip.day
    db.requests.put(part.tank.request_id, request)
  }
}

fn plan_of(id: Str, trip: Trip) -> Plan { Plan { id, day: trip.day, is_done: trip.is_done } }

fn saved_trip(db: State, id: Str) -> Trip {
  db.trips.get(id) else fail calls.not_found("That trip has been canceled.")
}

fn unfinished_trip(db: State, seen: Seen<Plan>) -> Trip {
  (id, trip) = (seen.value.id, saved_trip(db, seen.value.id))
  if trip.is_done { fail calls.invalid("That trip is already done.") }
  seen.check_unchanged(plan_of(id, trip))
  if not trip.load.parts.all(part => db.requests.get(part.tank.request_id)?.trip_id() == id) {
    panic("each request on a trip names that trip")
  }

  trip
}
