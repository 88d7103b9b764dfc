// Each neighborhood's line of waiting requests, and the loads that it makes. These loads aren't
// saved, but worked out on every call, so they can't fall behind the requests or the truck.
import ../share/neighborhoods { Neighborhood }
import ./fairness {
  has_nobody_twice, is_oldest_first, is_shared_by_volume, skips_no_load_with_room,
}
import ./filling
import ./filling { Load }
import ./shares { Tank }
import ./state { State }

pub spec fn is_waiting(db: State, neighborhood: Neighborhood, tank: Tank) -> Bool {
  db.requests.row(tank.request_id) is some(request)
    and request.stage is :waiting
    and request.neighborhood == neighborhood
    and request.liters == tank.liters
}

// The waiting requests' tanks, oldest first.
pub fn line_in(db: State, neighborhood: Neighborhood) -> List<Tank> {
  claim every tank in result { is_waiting(db, neighborhood, tank) }
  claim every tank: Tank {
    if is_waiting(db, neighborhood, tank) { result.has(tank) }
  }

  claim is_oldest_first(result)

  // The index goes by name, and no two neighborhoods share one.
  prove every other: Neighborhood {
    if other.name == neighborhood.name { other == neighborhood }
  }

  waiting = db.requests.all_with_key(it => it.line, neighborhood.name).to_list()
  waiting.map(((id, request)) => Tank { request_id: id, liters: request.liters })
}

// There are none until the operator has entered the truck.
pub fn loads_of(db: State, line: [Tank]) -> List<Load> {
  truck = db.truck else return []
  filling.fill(line, truck.capacity, truck.price)
}

pub fn loads_in(db: State, neighborhood: Neighborhood) -> List<Load> {
  claim every load in result {
    every part in load.parts { is_waiting(db, neighborhood, part.tank) }
  }

  claim every load in result {
    db.truck?.capacity == load.capacity
      and db.truck?.price == load.price
      and is_shared_by_volume(load)
  }

  claim has_nobody_twice(result) and skips_no_load_with_room(result)

  // Nobody who is waiting is left out, unless their tank doesn't fit the truck.
  claim every tank: Tank {
    if is_waiting(db, neighborhood, tank)
        and db.truck is some(truck)
        and tank.liters <= truck.capacity {
      result.any(load => load.holds(tank))
    }
  }

  loads_of(db, line_in(db, neighborhood))
}

// It's none if the request is in no load.
pub fn share_of(db: State, neighborhood: Neighborhood, request_id: Str) -> Int? {
  claim match result {
    some(share) => any load in loads_in(db, neighborhood) {
      any part in load.parts { part.tank.request_id == request_id and part.share == share }
    }
    none => every load in loads_in(db, neighborhood) {
      every part in load.parts { part.tank.request_id != request_id }
    }
  }

  for load in loads_in(db, neighborhood) {
    if load.part_for(request_id) is some(part) { return part.share }
  }

  none
}
