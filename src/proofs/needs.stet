// Shows that what a household is told comes true, when a neighbor asks and the loads are filled
// again.
part of needs

// `after` has one more request waiting there than `db`, and it's the newest.
spec fn asks_next(db: State, after: State, neighborhood: Neighborhood, newcomer: Tank) -> Bool {
  after.truck == db.truck
    and db.truck is some(truck)
    and newcomer.liters <= truck.capacity
    and lines.is_waiting(after, neighborhood, newcomer)
    and every tank: Tank {
      lines.is_waiting(db, neighborhood, tank)
        == (lines.is_waiting(after, neighborhood, tank) and tank != newcomer)
    }
    and every tank: Tank {
      if lines.is_waiting(db, neighborhood, tank) { tank.request_id < newcomer.request_id }
    }
}

spec fn is_helped(loads: [Load], id: Str, limit: Int, newcomer: Tank) -> Bool {
  any load in loads {
    load.holds(newcomer)
      and any part in load.parts { part.tank.request_id == id and part.share <= limit }
  }
}

pub proof fn need_comes_true(
  db: State,
  after: State,
  neighborhood: Neighborhood,
  id: Str,
  limit: Francs,
  newcomer: Tank,
) {
  require asks_next(db, after, neighborhood, newcomer)
  require lines.loads_in(db, neighborhood) returns _, lines.loads_in(after, neighborhood) returns _

  spec need = need_in(lines.loads_in(db, neighborhood), id, limit)
  spec helps = is_helped(lines.loads_in(after, neighborhood), id, limit, newcomer)
  claim if need is some(:neighbor(liters, _)) and newcomer.liters == liters { helps }
  claim if need is some(:neighbor(liters, _))
      and newcomer.liters < liters
      and newcomer.liters % 100 == 0 {
    not helps
  }

  claim if need is some(:more_than_one) and newcomer.liters % 100 == 0 { not helps }

  truck = db.truck else return
  (line, longer) = (lines.line_in(db, neighborhood), lines.line_in(after, neighborhood))
  newcomer_is_last(db, after, neighborhood, newcomer)
  loads = filling.fill(line, truck.capacity, truck.price)
  number = loads.find_where(load => load.parts.any(part => part.tank.request_id == id)) else return
  at = loads[number].parts.find_where(part => part.tank.request_id == id) else return
  enough_is_what_helps(line, longer, newcomer, truck.capacity, truck.price, number, at, limit)
  prove helps == is_enough(loads, number, at, limit, newcomer.liters)
  prove if newcomer.liters % 100 == 0 {
    helps == is_enough(loads, number, at, limit, newcomer.liters / 100 * 100)
  }
}

proof fn newcomer_is_last(db: State, after: State, neighborhood: Neighborhood, newcomer: Tank) {
  require asks_next(db, after, neighborhood, newcomer)

  claim lines.line_in(after, neighborhood) == lines.line_in(db, neighborhood) + [newcomer]

  (line, longer) = (lines.line_in(db, neighborhood), lines.line_in(after, neighborhood))
  prove is_oldest_first(line + [newcomer])
  prove every tank in longer { (line + [newcomer]).has(tank) }
  prove every tank in line + [newcomer] { longer.has(tank) }
  same_members_sorted(longer, line + [newcomer], (a, b) => a.request_id < b.request_id)
}

proof fn enough_is_what_helps(
  line: [Tank],
  longer: [Tank],
  newcomer: Tank,
  capacity: Liters,
  price: Francs,
  number: Int,
  at: Int,
  limit: Int,
) {
  require longer == line + [newcomer], is_oldest_first(longer), newcomer.liters <= capacity
  require filling.fill(line, capacity, price) returns _,
    filling.fill(longer, capacity, price) returns _
  require 0 <= number < filling.fill(line, capacity, price).size
  require 0 <= at < filling.fill(line, capacity, price)[number].parts.size

  spec loads = filling.fill(line, capacity, price)
  spec after = filling.fill(longer, capacity, price)
  spec id = loads[number].parts[at].tank.request_id
  claim is_helped(after, id, limit, newcomer)
    == is_enough(loads, number, at, limit, newcomer.liters)

  filling.newcomer_moves_nobody(line, longer, newcomer, capacity, price, number)
  (was, now) = (loads[number], after[number])
  prove at < now.parts.size and now.parts[at].tank == was.parts[at].tank
  prove not was.holds(newcomer)
  prove now.holds(newcomer) == filling.is_first_with_room(loads, number, newcomer.liters)
  prove is_helped(after, id, limit, newcomer)
    == (now.holds(newcomer) and now.parts[at].share <= limit)
  if now.holds(newcomer) {
    filling.shares_are_rounded(longer, capacity, price, number, at)
    tanks = was.parts.map(part => part.tank)
    prove now.parts.map(part => part.tank) == tanks + [newcomer]
    prove now.parts.sum(part => part.tank.liters) == (tanks + [newcomer]).sum(tank => tank.liters)
    prove now.parts[..at].sum(part => part.tank.liters)
      == was.parts[..at].sum(part => part.tank.liters)
    prove now.parts.sum(part => part.tank.liters)
      == was.parts.sum(part => part.tank.liters) + newcomer.liters
  }
}
