// What the brief asks of a neighborhood's loads, said without reference to how they're filled.
// filling.stet and lines.stet claim these. An older request has a smaller id.
import ./filling { Load }
import ./shares { Tank }

// This also means that no request comes twice.
pub spec fn is_oldest_first(tanks: [Tank]) -> Bool {
  every later in 0..tanks.size {
    every earlier in 0..later { tanks[earlier].request_id < tanks[later].request_id }
  }
}

// Each share is less than a franc from price * liters / volume, and none is more than the price.
pub spec fn is_shared_by_volume(load: Load) -> Bool {
  volume = load.parts.sum(part => part.tank.liters)
  every part in load.parts {
    -volume < part.share * volume - load.price * part.tank.liters < volume
      and 0 <= part.share <= load.price
  }
}

pub spec fn has_nobody_twice(loads: [Load]) -> Bool {
  every number, load in loads {
    load.parts.all_distinct(part => part.tank.request_id) and every earlier in 0..number {
      every part in load.parts {
        every other in loads[earlier].parts { other.tank.request_id != part.tank.request_id }
      }
    }
  }
}

// A tank only misses a load if older ones have left it no room there.
pub spec fn skips_no_load_with_room(loads: [Load]) -> Bool {
  every number, load in loads {
    every part in load.parts {
      every missed in 0..number {
        older_volume(loads[missed], part.tank) + part.tank.liters > loads[missed].capacity
      }
    }
  }
}

pub spec fn older_volume(load: Load, tank: Tank) -> Int {
  load.parts.sum(part => if part.tank.request_id < tank.request_id { part.tank.liters } else { 0 })
}
