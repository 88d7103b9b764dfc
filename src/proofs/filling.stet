// Carries what `place` claims about numbered tanks up to the loads that `fill` returns.
part of filling

spec fn older_volume_in(placed: [Placed], number: Int, tank: Tank) -> Int {
  placed.sum(it => if it.load == number and it.tank.request_id < tank.request_id {
    it.tank.liters
  } else {
    0
  })
}

proof fn gathering_keeps_volume(placed: [Placed], number: Int, load: Load, tank: Tank) {
  require is_gathered(placed, number, load)

  claim older_volume(load, tank) == older_volume_in(placed, number, tank)

  kept = placed.filter(it => it.load == number)
  prove older_volume(load, tank)
    == kept.sum(it => if it.tank.request_id < tank.request_id { it.tank.liters } else { 0 })
}

// The tanks that are older than one in the line are those ahead of it.
proof fn older_are_ahead(placed: [Placed], at: Int, number: Int) {
  require is_oldest_first(placed.map(it => it.tank)), 0 <= at < placed.size

  claim older_volume_in(placed, number, placed[at].tank) == volume_in(placed[..at], number)

  tank = placed[at].tank
  prove every it in placed[..at] { it.tank.request_id < tank.request_id }
}

proof fn first_fit_passes_nobody_over(placed: [Placed], loads: [Load], capacity: Int) {
  require is_oldest_first(placed.map(it => it.tank))
  require every number, load in loads {
    is_gathered(placed, number, load) and load.capacity == capacity
  }

  require every number, load in loads {
    every part in load.parts { placed.has(Placed { tank: part.tank, load: number }) }
  }

  require every at, it in placed {
    every missed in 0..it.load { volume_in(placed[..at], missed) + it.tank.liters > capacity }
  }

  claim passes_nobody_over(loads)

  prove every at, it in placed {
    every missed in 0..it.load {
      if missed < loads.size {
        older_volume(loads[missed], it.tank) + it.tank.liters > capacity
      }
    }
  } by {
    older_are_ahead(placed, at, missed)
    gathering_keeps_volume(placed, missed, loads[missed], it.tank)
  }
}

proof fn gathering_repeats_nobody(placed: [Placed], loads: [Load]) {
  require is_oldest_first(placed.map(it => it.tank))
  require every number, load in loads { is_gathered(placed, number, load) }
  require every number, load in loads {
    every part in load.parts { placed.has(Placed { tank: part.tank, load: number }) }
  }

  claim has_nobody_twice(loads)

  prove placed.all_distinct(it => it.tank.request_id)
  prove every load in loads { load.parts.all_distinct(part => part.tank.request_id) }
}
