// Each neighborhood's line of waiting requests, and the loads that it makes. These loads aren't
// saved, but worked out on every call, so they can't fall behind the requests or the truck.
import ../share/neighborhoods { Neighborhood }
import ./filling
import ./filling { Load }
import ./shares { Tank }
import ./state { State }

pub spec fn is_waiting(db: State, neighborhood: Neighborhood, tank: Tank) -> Bool {
  db.requests.row(tank.request_id) is some(request)
    and request.stage is :waiting
    and request.neighborhood == neighborhood
    and request.liters == tank.liters
}

// The waiting requests' tanks, oldest first.
pub fn line_in(db: State, neighborhood: Neighborhood) -> List<Tank> {
  claim every tank in result { is_waiting(db, neighborhood, tank) }

  // The index goes by name, and no two neighborhoods share one.
  prove every other: Neighborhood {
    if other.name == neighborhood.name { other == neighborhood }
  }

  waiting = db.requests.all_with_key(it => it.line, neighborhood.name)
  waiting.map(row => Tank { request_id: row.key(), liters: row.value().liters })
}

// There are none until the operator has entered the truck.
pub fn loads_of(db: State, line: [Tank]) -> List<Load> {
  truck = db.truck else return []
  filling.fill(line, truck.capacity, truck.price)
}

pub fn loads_in(db: State, neighborhood: Neighborhood) -> List<Load> {
  claim every load in result {
    every part in load.parts { is_waiting(db, neighborhood, part.tank) }
  }

  loads_of(db, line_in(db, neighborhood))
}
