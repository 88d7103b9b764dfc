// Decides which load each of a neighborhood's tanks goes in. Limits play no part in this, so the
// loads can't give one away.
part proofs/filling

import ../share/units { Francs, Liters }
import ./fairness {
  has_nobody_twice, is_oldest_first, is_shared_by_volume, older_volume, skips_no_load_with_room,
}
import ./shares { Part, Tank }

// One truckload. No load can exist, in memory or on disk, that breaks this `where`.
pub data Load { capacity: Liters, price: Francs, parts: List<Part> }
  where parts.sum(part => part.tank.liters) <= capacity and parts.sum(part => part.share) == price

pub fn Load.liters(self) -> Int { @parts.sum(part => part.tank.liters) }

pub fn Load.room(self) -> Int { @capacity - @liters() }

pub fn Load.part_for(self, request_id: Str) -> Part? {
  @parts.first_where(part => part.tank.request_id == request_id)
}

// `line` is oldest first. A tank that's larger than the truck is in no load.
pub fn fill(line: [Tank], capacity: Liters, price: Francs) -> List<Load> {
  claim every load in result { load.capacity == capacity and load.price == price }
  claim every tank in line {
    tank.liters > capacity or result.any(load => load.holds(tank))
  }

  claim every load in result {
    every part in load.parts { line.has(part.tank) }
  }

  claim every load in result { is_shared_by_volume(load) }
  claim if is_oldest_first(line) { has_nobody_twice(result) and skips_no_load_with_room(result) }

  placed = place(line.filter(tank => tank.liters <= capacity), capacity)
  load_count = placed.map(it => it.load + 1).max() else 0
  loads = List.filled_by(load_count, number => gather(placed, number, capacity, price))
  prove every it in placed { it.load < loads.size and loads[it.load].holds(it.tank) }
  prove if is_oldest_first(line) { has_nobody_twice(loads) and skips_no_load_with_room(loads) } by {
    prove is_oldest_first(placed.map(it => it.tank))
    gathering_repeats_nobody(placed, loads)
    first_fit_skips_no_room(placed, loads, capacity)
  }

  loads
}

fn gather(placed: [Placed], number: Size, capacity: Liters, price: Francs) -> Load {
  claim result.capacity == capacity and result.price == price
  claim every it in placed { it.load != number or result.holds(it.tank) }
  claim every part in result.parts { placed.has(Placed { tank: part.tank, load: number }) }
  claim is_gathered(placed, number, result) and is_shared_by_volume(result)

  tanks = placed.filter(it => it.load == number).map(it => it.tank)
  Load { capacity, price, parts: shares.divide(price, tanks) }
}

pub spec fn Load.holds(self, tank: Tank) -> Bool { @parts.map(part => part.tank).has(tank) }

// Whether that load is the first of these that has room for this volume.
pub spec fn is_first_with_room(loads: [Load], number: Int, liters: Int) -> Bool {
  loads[number].parts.sum(part => part.tank.liters) + liters <= loads[number].capacity
    and every earlier in loads[..number] {
      earlier.parts.sum(part => part.tank.liters) + liters > earlier.capacity
    }
}

// Loads are numbered from 0.
data Placed { tank: Tank, load: Size }

spec fn is_gathered(placed: [Placed], number: Int, load: Load) -> Bool {
  load.parts.map(part => part.tank) == placed.filter(it => it.load == number).map(it => it.tank)
}

spec fn volume_in(placed: [Placed], load: Int) -> Int {
  placed.sum(it => if it.load == load { it.tank.liters } else { 0 })
}

// Takes the tanks oldest first, and puts each in the first load that has room for it.
fn place(line: [Tank], capacity: Liters) -> List<Placed> {
  require every tank in line { tank.liters <= capacity }

  claim result.map(it => it.tank) == line
  claim every load: Size { volume_in(result, load) <= capacity }

  // A tank only misses a load if older ones have left it no room there.
  claim every at, it in result {
    every missed in 0..it.load { volume_in(result[..at], missed) + it.tank.liters > capacity }
  }

  claim every at, it in result {
    volume_in(result[..at], it.load) + it.tank.liters <= capacity
  }

  var placed = List<Placed>(), volumes = List<Int>()
  for tank in line {
    invariant every load: Size { volume_in(placed, load) == (volumes.get(load) else 0) }

    load = volumes.find_where(volume => volume + tank.liters <= capacity) else volumes.size
    if load == volumes.size { volumes.push(0) }
    volumes[load] += tank.liters
    placed.push(Placed { tank, load })
  }

  placed
}
