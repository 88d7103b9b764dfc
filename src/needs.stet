// How large a neighbor a household needs, to bring its share within its limit. This is given that
// household's limit and no other, since the answer would give a neighbor's away.
import ../share/units { Francs, Liters }
import ./filling { Load }
import ./shares

pub type Need = neighbor(liters: Liters, room: Int) | more_than_one

// It's none if the request is in no load, or its share is within the limit already.
pub fn need_in(loads: [Load], id: Str, limit: Francs) -> Need? {
  for number, load in loads {
    at = load.parts.find_where(part => part.tank.request_id == id) else continue
    if load.parts[at].share <= limit { return none }
    liters = smallest_tank(loads, number, at, limit) else return :more_than_one
    return :neighbor(liters, load.room())
  }

  none
}

// This is for the household that's `at` that place in the load with that number.
fn smallest_tank(loads: [Load], number: Size, at: Size, limit: Francs) -> Liters? {
  load = loads[number]
  (volume, own) = (load.liters(), load.parts[at].tank.liters)
  ahead = load.parts[..at].sum(part => part.tank.liters)

  // A tank that an earlier load has room for would go there.
  earlier_room = loads[..number].map(earlier => earlier.room()).max() else 0

  // Rounding can put a share up by a franc as the load grows, so this tries each volume in turn.
  for hundreds in earlier_room / 100 + 1..=load.room() / 100 {
    liters = hundreds * 100
    if shares.share_after(ahead, own, volume + liters, load.price) <= limit { return liters }
  }

  none
}
