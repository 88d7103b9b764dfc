// Each neighborhood's line of waiting requests, and the loads that it makes. These loads aren't
// saved, but worked out on every call, so they can't fall behind the requests or the truck.
import ../share/neighborhoods { Neighborhood }
import ./filling
import ./filling { Load }
import ./shares { Tank }
import ./state { State }

// The waiting requests' tanks, oldest first.
pub fn line_in(db: State, neighborhood: Neighborhood) -> List<Tank> {
  waiting = db.requests.all_with_key(it => it.line, neighborhood.name)
  waiting.map(row => Tank { request_id: row.key(), liters: row.value().liters })
}

// There are none until the operator has entered the truck.
pub fn loads_of(db: State, line: [Tank]) -> List<Load> {
  truck = db.truck else return []
  filling.fill(line, truck.capacity, truck.price)
}

pub fn loads_in(db: State, neighborhood: Neighborhood) -> List<Load> {
  loads_of(db, line_in(db, neighborhood))
}
