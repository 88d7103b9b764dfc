// How large a neighbor a household needs, to bring its share within its limit. This is given that
// household's limit and no other, since the answer would give a neighbor's away.
part proofs/needs

import ../share/neighborhoods { Neighborhood }
import ../share/units { Francs, Liters }
import ./fairness { has_nobody_twice, is_oldest_first }
import ./filling
import ./filling { Load }
import ./lines
import ./shares
import ./shares { Tank }
import ./state { State }

pub type Need = neighbor(liters: Liters, room: Int) | more_than_one

// A new tank of this volume would go in that load, and the share that's `at` that place in it would
// then be within the limit.
spec fn is_enough(loads: [Load], number: Int, at: Int, limit: Int, liters: Int) -> Bool {
  load = loads[number]
  ahead = load.parts[..at].sum(part => part.tank.liters)
  volume = load.parts.sum(part => part.tank.liters) + liters
  filling.is_first_with_room(loads, number, liters)
    and shares.rounded_share(ahead, load.parts[at].tank.liters, volume, load.price) <= limit
}

// It's none if the request is in no load, or its share is within the limit already.
pub fn need_in(loads: [Load], id: Str, limit: Francs) -> Need? {
  claim if has_nobody_twice(loads) {
    every number, load in loads {
      every at, part in load.parts {
        if part.tank.request_id == id {
          match result {
            none => part.share <= limit
            some(:neighbor(liters, room)) => part.share > limit
              and room == load.capacity - load.parts.sum(it => it.tank.liters)
              and liters % 100 == 0
              and is_enough(loads, number, at, limit, liters)
              and every hundreds in 1..liters / 100 {
                not is_enough(loads, number, at, limit, hundreds * 100)
              }
            some(:more_than_one) => part.share > limit and every hundreds in 1..=1_000 {
              not is_enough(loads, number, at, limit, hundreds * 100)
            }
          }
        }
      }
    }
  }

  claim if result is not none {
    any load in loads {
      any part in load.parts { part.tank.request_id == id }
    }
  }

  for number, load in loads {
    at = load.parts.find_where(part => part.tank.request_id == id) else continue
    if load.parts[at].share <= limit { return none }
    liters = smallest_tank(loads, number, at, limit) else return :more_than_one
    return :neighbor(liters, load.room())
  }

  none
}

// This is for the household that's `at` that place in the load with that number.
fn smallest_tank(loads: [Load], number: Size, at: Size, limit: Francs) -> Liters? {
  claim if result is some(liters) {
    liters % 100 == 0 and is_enough(loads, number, at, limit, liters)
  }

  claim every hundreds in 1..=1_000 {
    if is_enough(loads, number, at, limit, hundreds * 100) {
      result is some(liters) and liters <= hundreds * 100
    }
  }

  load = loads[number]
  (volume, own) = (load.liters(), load.parts[at].tank.liters)
  ahead = load.parts[..at].sum(part => part.tank.liters)

  // A tank that an earlier load has room for would go there.
  earlier_room = loads[..number].map(earlier => earlier.room()).max() else 0

  // Rounding can put a share up by a franc as the load grows, so this tries each volume in turn.
  for hundreds in earlier_room / 100 + 1..=load.room() / 100 {
    liters = hundreds * 100
    if shares.share_after(ahead, own, volume + liters, load.price) <= limit { return liters }
  }

  none
}
