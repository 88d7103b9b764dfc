// Finds the households that could afford a truck together, favoring those who asked first.
import ../share/suggesting { most_candidates }
import ../share/units { Francs, Liters }
import ./filling { Load }
import ./shares { Tank }

pub data Candidate { tank: Tank, limit: Francs }

// `line` is oldest first. Nobody's share can be less than their part of a full truck.
pub fn candidates_in(line: [Candidate], capacity: Liters, price: Francs) -> List<Candidate> {
  var able = line.filter(it => {
    it.tank.liters <= capacity and price * it.tank.liters / capacity <= it.limit
  })

  able.truncate(most_candidates)
  able
}

// It's none if no group works.
pub fn best_load(candidates: [Candidate], capacity: Liters, price: Francs) -> Load? {
  require candidates.size <= most_candidates

  for group in reverse 0..group_count(candidates) {
    if is_hopeless(candidates, group, capacity, price) { continue }
    if load_for(members_of(candidates, group), capacity, price) is some(load) { return load }
  }

  none
}

// It's none if this group doesn't work.
fn load_for(members: [Candidate], capacity: Liters, price: Francs) -> Load? {
  tanks = members.map(it => it.tank)
  if tanks.size < 2 or shares.volume_of(tanks) > capacity { return none }
  parts = shares.divide(price, tanks)
  for at, member in members {
    if parts[at].share > member.limit { return none }
  }

  Load { capacity, price, parts }
}

// A group is a number with a bit for each candidate. The oldest has the highest, so of two groups,
// the one that wins is the larger number.
fn group_count(candidates: [Candidate]) -> Int { 1 << candidates.size }

fn is_in(candidates: [Candidate], group: Int, at: Int) -> Bool {
  (group >> (candidates.size - 1 - at)) & 1 == 1
}

fn members_of(candidates: [Candidate], group: Int) -> List<Candidate> {
  var members = List<Candidate>()
  for at, candidate in candidates {
    if is_in(candidates, group, at) { members.push(candidate) }
  }

  members
}

// Rules out most groups without building a list, which keeps the list of all loads quick.
fn is_hopeless(candidates: [Candidate], group: Int, capacity: Liters, price: Francs) -> Bool {
  var volume = 0
  for at, candidate in candidates {
    if is_in(candidates, group, at) { volume += candidate.tank.liters }
  }

  if volume > capacity { return true }
  for at, candidate in candidates {
    is_a_franc_short = (candidate.limit + 1) * volume <= price * candidate.tank.liters
    if is_in(candidates, group, at) and is_a_franc_short { return true }
  }

  false
}
