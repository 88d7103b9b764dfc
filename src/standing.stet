// Where a request stands, as its household is told. Neighbors have no names here, and nothing reads
// a limit.
import time
import server/backend { User }
import ../share/neighborhoods { Neighborhood }
import ../share/reasons { Reason }
import ../share/units { Liters }
import ./access
import ./filling { Load }
import ./lines
import ./shares { Tank }
import ./state { Request, State }

pub data Portion { liters: Int, share: Int, is_own: Bool }

// A load as one of its households sees it. The portions are oldest first.
pub data SharedLoad {
  capacity: Int,
  price: Int,
  own_share: Int,
  share_if_full: Int,
  portions: List<Portion>,
}

pub data Booking { day: time.Date, load: SharedLoad, is_paid: Bool, operator_phone: Text }

pub type Standing =
  | no_truck
  | too_large(capacity: Int)
  | waiting(SharedLoad)
  | set_aside(Reason)
  | asking_back(Reason)
  | confirmed(Booking)

spec fn SharedLoad.shows(self, load: Load, id: Str) -> Bool {
  @capacity == load.capacity
    and @price == load.price
    and load.parts.any(part => part.tank.request_id == id and part.share == @own_share)
    and @portions.size == load.parts.size
    and every at, part in load.parts {
      @portions[at].liters == part.tank.liters and @portions[at].share == part.share
    }
}

// The share that a household is shown is the one that the operator would confirm, or has confirmed.
pub spec fn Standing.is_true_of(self, db: State, id: Str, request: Request) -> Bool {
  loads = lines.loads_in(db, request.neighborhood)
  match self {
    :waiting(shown) => request.stage is :waiting and any load in loads { shown.shows(load, id) }
    :confirmed(booking) => request.trip_id() is some(trip_id)
      and db.trips.row(trip_id) is some(trip)
      and booking.load.shows(trip.load, id)
      and booking.day == trip.day
    :set_aside(reason) => request.stage == :set_aside(reason)
    :asking_back(reason) => request.stage == :asking_back(reason)
    :no_truck | :too_large(_) => request.stage is :waiting
      and every load in loads { load.part_for(id) is none }
  }
}

pub fn standing_of(db: State, id: Str, request: Request) -> Standing {
  claim result.is_true_of(db, id, request)

  match request.stage {
    :waiting => standing_in(db, lines.line_in(db, request.neighborhood), id)
    :set_aside(reason) => :set_aside(reason)
    :asking_back(reason) => :asking_back(reason)
    :confirmed(trip_id) | :emptied(trip_id) => :confirmed(booking_on(db, trip_id, id))
  }
}

fn booking_on(db: State, trip_id: Str, id: Str) -> Booking {
  trip = db.trips.get(trip_id) else panic("a confirmed request has a trip")
  load = seen_by(trip.load, id) else panic("a confirmed request is in its trip's load")
  Booking {
    day: trip.day,
    load,
    is_paid: trip.paid_ids.has(id),
    operator_phone: db.truck?.phone else "",
  }
}

// Where the user would stand with this volume, which helps them to choose their limit. A request
// that they've already made keeps its place, and a new one goes last.
export query preview(
  user: User,
  db: State,
  neighborhood: Neighborhood,
  liters: Liters,
) -> Standing {
  id = access.open_request(db, user)?.0 else ""
  var line = lines.line_in(db, neighborhood).filter(tank => tank.request_id != id)
  place = if id.is_empty() { line.size } else { line.count(tank => tank.request_id < id) }
  line.insert(place, Tank { request_id: id, liters })
  standing_in(db, line, id)
}

fn standing_in(db: State, line: [Tank], id: Str) -> Standing {
  truck = db.truck else return :no_truck
  for load in lines.loads_of(db, line) {
    if seen_by(load, id) is some(shared) { return :waiting(shared) }
  }

  :too_large(truck.capacity)
}

// Returns none if the request isn't in this load.
fn seen_by(load: Load, id: Str) -> SharedLoad? {
  own = try load.part_for(id)
  SharedLoad {
    capacity: load.capacity,
    price: load.price,
    own_share: own.share,
    share_if_full: (load.price * own.tank.liters).ceil_div(load.capacity),
    portions: load.parts.map(part => Portion {
      liters: part.tank.liters,
      share: part.share,
      is_own: part.tank.request_id == id,
    }),
  }
}
