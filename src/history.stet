// The times that a household's tank has been emptied.
import time
import server/backend { User }
import ../share/neighborhoods { Neighborhood }
import ./access
import ./requests { Details, saved_details }
import ./state { State, Trip }

pub data Emptying {
  key id: Text,
  day: time.Date,
  liters: Int,
  share: Int,
  saving: Int,
  is_paid: Bool,
}

// What a household's next request starts from.
pub data LastRequest { neighborhood: Neighborhood, details: Details }

// The newest comes first.
export query mine(user: User, db: State) -> List<Emptying> {
  access.own_requests(db, user).reversed().filter_map(((id, request)) => {
    :emptied(trip_id) = request.stage else return none
    emptying_on(try db.trips.get(trip_id), id)
  })
}

fn emptying_on(trip: Trip, id: Str) -> Emptying {
  claim trip.load.parts.any(part => part.tank.request_id == id and part.share == result.share)

  part = trip.load.part_for(id) else panic("an emptied request is in its trip's load")
  Emptying {
    id,
    day: trip.day,
    liters: part.tank.liters,
    share: part.share,
    saving: trip.load.price - part.share,
    is_paid: trip.paid_ids.has(id),
  }
}

export query last_request(user: User, db: State) -> LastRequest? {
  (id, request) = try access.own_requests(db, user).last()
  LastRequest { neighborhood: request.neighborhood, details: saved_details(db, user, id, request) }
}
