// The load that's suggested when none of a neighborhood's own can go. Like those, it's worked out
// on every call. It depends on limits, so main.stet keeps it from households.
import ../share/neighborhoods { Neighborhood }
import ./access { is_within_limit, limit_of }
import ./fairness { is_oldest_first, is_shared_by_volume }
import ./filling { Load }
import ./grouping
import ./grouping { Candidate }
import ./lines
import ./shares { Tank }
import ./state { State }

pub type Search = not_stuck | no_group | found(load: Load, passed_over_ids: List<Text>)

pub fn search_in(db: State, neighborhood: Neighborhood) -> Search {
  claim if result is :found(load, _) {
    db.truck?.capacity == load.capacity
      and db.truck?.price == load.price
      and is_shared_by_volume(load)
      and load.parts.all_distinct(part => part.tank.request_id)
      and every part in load.parts { lines.is_waiting(db, neighborhood, part.tank) }
  }

  search(db, neighborhood, lines.line_in(db, neighborhood), lines.loads_in(db, neighborhood))
}

// This is for a caller that already has the neighborhood's line and its loads.
pub fn search(db: State, neighborhood: Neighborhood, line: [Tank], loads: [Load]) -> Search {
  spec is_stuck = db.truck is not none
    and db.reviews.row(neighborhood.name) is none
    and not loads.is_empty()
    and every load in loads {
      any part in load.parts { not is_within_limit(db, part) }
    }

  claim (result is not :not_stuck) == is_stuck
  claim if db.truck is some(truck) {
    candidates = grouping.candidates_in(with_limits(db, line), truck.capacity, truck.price)
    match result {
      :not_stuck => true
      :no_group => grouping.no_group_works(candidates, truck.capacity, truck.price)
      :found(load, _) => grouping.is_best(candidates, load)
        and load.capacity == truck.capacity
        and load.price == truck.price
    }
  }

  claim if result is :found(load, ids) {
    ids == passed_over(line, load)
      and is_shared_by_volume(load)
      and (not is_oldest_first(line) or load.parts.all_distinct(part => part.tank.request_id))
      and every part in load.parts { line.has(part.tank) and is_within_limit(db, part) }
  }

  truck = db.truck else return :not_stuck
  if loads.is_empty() or db.reviews.has(neighborhood.name) { return :not_stuck }
  if loads.any(load => load.parts.all(part => is_within_limit(db, part))) { return :not_stuck }

  candidates = grouping.candidates_in(with_limits(db, line), truck.capacity, truck.price)
  load = grouping.best_load(candidates, truck.capacity, truck.price) else return :no_group
  :found(load, passed_over(line, load))
}

fn with_limits(db: State, line: [Tank]) -> List<Candidate> {
  claim every it in result { line.has(it.tank) and limit_of(db, it.tank) == it.limit }
  claim if every tank in line { db.limits.row(tank.request_id) is not none } {
    result.map(it => it.tank) == line
  }

  claim if is_oldest_first(line) { grouping.has_nobody_twice(result) }

  line.filter_map(tank => Candidate { tank, limit: try limit_of(db, tank) })
}

// A tank that doesn't fit the truck was in no load, so nobody has gone ahead of it.
fn passed_over(line: [Tank], load: Load) -> List<Text> {
  claim every id: Text {
    result.has(id)
      == (line.any(tank => tank.request_id == id and tank.liters <= load.capacity)
        and load.part_for(id) is none
        and any part in load.parts { id < part.tank.request_id })
  }

  claim if is_oldest_first(line) { result.all_distinct(id => id) }

  left_behind = line.filter(tank => {
    tank.liters <= load.capacity
      and load.parts.all(part => part.tank.request_id != tank.request_id)
      and load.parts.any(part => part.tank.request_id > tank.request_id)
  })

  left_behind.map(tank => tank.request_id)
}
