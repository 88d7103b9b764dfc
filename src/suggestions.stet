// The load that's suggested when none of a neighborhood's own can go. Like those, it's worked out
// on every call. It depends on limits, so main.stet keeps it from households.
import server/private_rows
import ../share/neighborhoods { Neighborhood }
import ../share/units { Francs }
import ./filling { Load }
import ./grouping
import ./grouping { Candidate }
import ./lines
import ./shares { Tank }
import ./state { State }

pub type Search = not_stuck | no_group | found(load: Load, passed_over_ids: List<Text>)

pub fn search_in(db: State, neighborhood: Neighborhood) -> Search {
  search(db, neighborhood, lines.line_in(db, neighborhood), lines.loads_in(db, neighborhood))
}

// This is for a caller that already has the neighborhood's line and its loads.
pub fn search(db: State, neighborhood: Neighborhood, line: [Tank], loads: [Load]) -> Search {
  truck = db.truck else return :not_stuck
  if loads.is_empty() or db.reviews.has(neighborhood.name) { return :not_stuck }
  if loads.any(load => is_affordable(db, load)) { return :not_stuck }

  waiting = line.filter_map(tank => Candidate { tank, limit: try limit_of(db, tank) })
  candidates = grouping.candidates_in(waiting, truck.capacity, truck.price)
  load = grouping.best_load(candidates, truck.capacity, truck.price) else return :no_group
  :found(load, passed_over(line, load))
}

fn is_affordable(db: State, load: Load) -> Bool {
  load.parts.all(part => limit_of(db, part.tank) is some(limit) and part.share <= limit)
}

// A tank that doesn't fit the truck was in no load, so nobody has gone ahead of it.
fn passed_over(line: [Tank], load: Load) -> List<Text> {
  left_behind = line.filter(tank => {
    tank.liters <= load.capacity
      and load.parts.all(part => part.tank.request_id != tank.request_id)
      and load.parts.any(part => part.tank.request_id > tank.request_id)
  })

  left_behind.map(tank => tank.request_id)
}

fn limit_of(db: State, tank: Tank) -> Francs? {
  stored = try db.limits.get(tank.request_id)
  try stored.read(private_rows.read_as(stored.owner))
}
