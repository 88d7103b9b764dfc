// The times that a household's tank has been emptied.
import time
import server/backend { User }
import ../share/neighborhoods { Neighborhood }
import ./access
import ./requests { Details, saved_details }
import ./standing
import ./state { State }

pub data Emptying {
  key id: Text,
  day: time.Date,
  neighborhood: Neighborhood,
  details: Details,
  share: Int,
  saving: Int,
  is_paid: Bool,
}

// The newest comes first.
export query mine(user: User, db: State) -> List<Emptying> {
  var emptyings = List<Emptying>()
  for (id, request) in access.own_requests(db, user).reversed() {
    :emptied(trip_id) = request.stage else continue
    booking = standing.booking_on(db, trip_id, id)
    emptyings.push(Emptying {
      id,
      day: booking.day,
      neighborhood: request.neighborhood,
      details: saved_details(db, user, id, request),
      share: booking.load.own_share,
      saving: booking.load.price - booking.load.own_share,
      is_paid: booking.is_paid,
    })
  }

  emptyings
}
