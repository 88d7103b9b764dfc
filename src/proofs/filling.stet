// Carries what `place` claims about numbered tanks up to the loads that `fill` returns.
part of filling

spec fn older_volume_in(placed: [Placed], number: Int, tank: Tank) -> Int {
  placed.sum(it => if it.load == number and it.tank.request_id < tank.request_id {
    it.tank.liters
  } else {
    0
  })
}

proof fn gathering_keeps_volume(placed: [Placed], number: Int, load: Load, tank: Tank) {
  require is_gathered(placed, number, load)

  claim older_volume(load, tank) == older_volume_in(placed, number, tank)

  kept = placed.filter(it => it.load == number)
  prove older_volume(load, tank)
    == kept.sum(it => if it.tank.request_id < tank.request_id { it.tank.liters } else { 0 })
}

// The tanks that are older than one in the line are those ahead of it.
proof fn older_are_ahead(placed: [Placed], at: Int, number: Int) {
  require is_oldest_first(placed.map(it => it.tank)), 0 <= at < placed.size

  claim older_volume_in(placed, number, placed[at].tank) == volume_in(placed[..at], number)

  tank = placed[at].tank
  prove every it in placed[..at] { it.tank.request_id < tank.request_id }
}

proof fn first_fit_skips_no_room(placed: [Placed], loads: [Load], capacity: Int) {
  require is_oldest_first(placed.map(it => it.tank))
  require every number, load in loads {
    is_gathered(placed, number, load) and load.capacity == capacity
  }

  require every number, load in loads {
    every part in load.parts { placed.has(Placed { tank: part.tank, load: number }) }
  }

  require every at, it in placed {
    every missed in 0..it.load { volume_in(placed[..at], missed) + it.tank.liters > capacity }
  }

  claim skips_no_load_with_room(loads)

  prove every at, it in placed {
    every missed in 0..it.load {
      if missed < loads.size {
        older_volume(loads[missed], it.tank) + it.tank.liters > capacity
      }
    }
  } by {
    older_are_ahead(placed, at, missed)
    gathering_keeps_volume(placed, missed, loads[missed], it.tank)
  }
}

proof fn gathering_repeats_nobody(placed: [Placed], loads: [Load]) {
  require is_oldest_first(placed.map(it => it.tank))
  require every number, load in loads { is_gathered(placed, number, load) }
  require every number, load in loads {
    every part in load.parts { placed.has(Placed { tank: part.tank, load: number }) }
  }

  claim has_nobody_twice(loads)

  prove placed.all_distinct(it => it.tank.request_id)
  prove every load in loads { load.parts.all_distinct(part => part.tank.request_id) }
}

// ## One more tank at the end of the line

spec fn is_first_fit(placed: [Placed], capacity: Int) -> Bool {
  every at, it in placed {
    volume_in(placed[..at], it.load) + it.tank.liters <= capacity
      and every missed in 0..it.load { volume_in(placed[..at], missed) + it.tank.liters > capacity }
  }
}

proof fn first_fit_is_unique(a: [Placed], b: [Placed], count: Int, capacity: Int) {
  require 0 <= count <= a.size, count <= b.size
  require is_first_fit(a, capacity), is_first_fit(b, capacity)
  require every at in 0..count { a[at].tank == b[at].tank }

  claim a[..count] == b[..count]

  if count > 0 {
    first_fit_is_unique(a, b, count - 1, capacity)
    prove a[count - 1].load == b[count - 1].load
  }
}

proof fn gathering_sums_volume(placed: [Placed], number: Int, load: Load) {
  require is_gathered(placed, number, load)

  claim load.parts.sum(part => part.tank.liters) == volume_in(placed, number)

  prove load.parts.sum(part => part.tank.liters)
    == placed.filter(it => it.load == number).sum(it => it.tank.liters)
}

// The newcomer goes in the first load that has room for it, and each load keeps its tanks.
pub proof fn newcomer_moves_nobody(
  line: [Tank],
  longer: [Tank],
  newcomer: Tank,
  capacity: Liters,
  price: Francs,
  number: Int,
) {
  require longer == line + [newcomer], newcomer.liters <= capacity
  require fill(line, capacity, price) returns _, fill(longer, capacity, price) returns _
  require 0 <= number < fill(line, capacity, price).size

  spec loads = fill(line, capacity, price)
  spec after = fill(longer, capacity, price)
  claim number < after.size
  claim after[number].parts.map(part => part.tank)
    == loads[number].parts.map(part => part.tank)
      + if is_first_with_room(loads, number, newcomer.liters) { [newcomer] } else { [] }

  placed = place(line.filter(tank => tank.liters <= capacity), capacity)
  placed_after = place(longer.filter(tank => tank.liters <= capacity), capacity)
  prove placed_after.map(it => it.tank) == placed.map(it => it.tank) + [newcomer]
  prove placed_after.size == placed.size + 1
  first_fit_is_unique(placed, placed_after, placed.size, capacity)
  last = placed_after[placed.size]
  prove placed_after == placed + [last] and last.tank == newcomer
  prove any it in placed { it.load >= number }
  prove any it in placed_after { it.load >= number }
  prove number < after.size
  prove every n, load in loads { is_gathered(placed, n, load) }
  prove every n, load in after { is_gathered(placed_after, n, load) }
  prove every n, load in loads {
    load.parts.sum(part => part.tank.liters) == volume_in(placed, n)
  } by {
    gathering_sums_volume(placed, n, load)
  }

  prove (last.load == number) == is_first_with_room(loads, number, newcomer.liters)
}

pub proof fn shares_are_rounded(
  line: [Tank],
  capacity: Liters,
  price: Francs,
  number: Int,
  at: Int,
) {
  require 0 <= number < fill(line, capacity, price).size
  require 0 <= at < fill(line, capacity, price)[number].parts.size

  spec parts = fill(line, capacity, price)[number].parts
  claim parts[at].share == shares.rounded_share(
    parts[..at].sum(part => part.tank.liters),
    parts[at].tank.liters,
    parts.sum(part => part.tank.liters),
    price,
  )

  placed = place(line.filter(tank => tank.liters <= capacity), capacity)
  tanks = placed.filter(it => it.load == number).map(it => it.tank)
  prove parts == shares.divide(price, tanks)
  prove parts[..at].sum(part => part.tank.liters) == tanks[..at].sum(it => it.liters)
  prove parts.sum(part => part.tank.liters) == shares.volume_of(tanks)
}
