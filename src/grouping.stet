// Finds the households that could afford a truck together, favoring those who asked first.
part proofs/grouping

import ../share/suggesting { most_candidates }
import ../share/units { Francs, Liters }
import ./fairness { is_shared_by_volume }
import ./filling { Load }
import ./shares { Tank }

pub data Candidate { tank: Tank, limit: Francs }

// `line` is oldest first. Nobody's share can be less than their part of a full truck.
pub fn candidates_in(line: [Candidate], capacity: Liters, price: Francs) -> List<Candidate> {
  // A limit covers a part that's rounded down if one more franc would be more than that part.
  spec eligible = line.filter(it => {
    it.tank.liters <= capacity and (it.limit + 1) * capacity > price * it.tank.liters
  })

  claim result == eligible[..min(eligible.size, 12)]

  claim every candidate in result { line.has(candidate) }
  claim if has_nobody_twice(line) { has_nobody_twice(result) }

  var able = line.filter(it => {
    it.tank.liters <= capacity and price * it.tank.liters / capacity <= it.limit
  })

  able.truncate(most_candidates)
  able
}

// It's none if no group works.
pub fn best_load(candidates: [Candidate], capacity: Liters, price: Francs) -> Load? {
  require candidates.size <= most_candidates

  claim match result {
    none => no_group_works(candidates, capacity, price)
    some(load) => is_best(candidates, load) and load.capacity == capacity and load.price == price
  }

  claim if result is some(load) { is_safe_for(candidates, load) }

  for group in reverse 0..group_count(candidates) {
    invariant every tried in group..group_count(candidates) {
      not works(members_of(candidates, tried), capacity, price)
    }

    if is_hopeless(candidates, group, capacity, price) { continue }
    if load_for(members_of(candidates, group), capacity, price) is some(load) {
      proof largest_is_fairest(candidates, group, capacity, price)
      return load
    }
  }

  none
}

// It's none if this group doesn't work.
fn load_for(members: [Candidate], capacity: Liters, price: Francs) -> Load? {
  claim (result is not none) == works(members, capacity, price)
  claim if result is some(load) {
    load.capacity == capacity
      and load.price == price
      and load.parts == shares.divide(price, tanks_of(members))
  }

  claim if result is some(load) { is_safe_for(members, load) }

  tanks = tanks_of(members)
  if tanks.size < 2 or shares.volume_of(tanks) > capacity { return none }
  parts = shares.divide(price, tanks)
  for at, member in members {
    if parts[at].share > member.limit { return none }
  }

  Load { capacity, price, parts }
}

fn tanks_of(members: [Candidate]) -> List<Tank> { members.map(it => it.tank) }

// A group is a number with a bit for each candidate. The oldest has the highest, so of two groups,
// the one that wins is the larger number.
fn group_count(candidates: [Candidate]) -> Int { 1 << candidates.size }

fn is_in(candidates: [Candidate], group: Int, at: Int) -> Bool {
  (group >> (candidates.size - 1 - at)) & 1 == 1
}

fn members_of(candidates: [Candidate], group: Int) -> List<Candidate> {
  require candidates.size <= most_candidates

  claim result == range_list(0, candidates.size)
    .filter(at => is_in(candidates, group, at))
    .map(at => candidates[at])

  claim every at, candidate in candidates {
    if is_in(candidates, group, at) { result.has(candidate) }
  }

  claim every member in result { candidates.has(member) }
  claim if has_nobody_twice(candidates) { has_nobody_twice(result) }
  claim result.sum(it => it.tank.liters) == volume_among(candidates, group, candidates.size)

  var members = List<Candidate>()
  for at, candidate in candidates {
    invariant members
      == range_list(0, at).filter(i => is_in(candidates, group, i)).map(i => candidates[i])
    invariant every i in 0..at {
      if is_in(candidates, group, i) { members.has(candidates[i]) }
    }

    invariant every member in members { candidates[..at].has(member) }
    invariant if has_nobody_twice(candidates) { has_nobody_twice(members) }
    invariant members.sum(it => it.tank.liters) == volume_among(candidates, group, at)

    if is_in(candidates, group, at) { members.push(candidate) }
  }

  members
}

// Rules out most groups without building a list, which keeps the list of all loads quick.
fn is_hopeless(candidates: [Candidate], group: Int, capacity: Liters, price: Francs) -> Bool {
  require candidates.size <= most_candidates

  claim not (result and works(members_of(candidates, group), capacity, price))

  var volume = 0
  for at, candidate in candidates {
    invariant volume == volume_among(candidates, group, at)

    if is_in(candidates, group, at) { volume += candidate.tank.liters }
  }

  if volume > capacity { return true }
  for at, candidate in candidates {
    is_a_franc_short = (candidate.limit + 1) * volume <= price * candidate.tank.liters
    if is_in(candidates, group, at) and is_a_franc_short {
      proof a_franc_short_fails(members_of(candidates, group), candidate, capacity, price)
      return true
    }
  }

  false
}

// The volume of a group's members among the `count` oldest candidates.
spec fn volume_among(candidates: [Candidate], group: Int, count: Int) -> Int {
  range_list(0, count)
    .sum(at => if is_in(candidates, group, at) { candidates[at].tank.liters } else { 0 })
}

// ## What a suggestion has to be

spec fn works(members: [Candidate], capacity: Liters, price: Francs) -> Bool {
  members.size >= 2
    and members.sum(it => it.tank.liters) <= capacity
    and shares.divide(price, tanks_of(members)) returns _
    and every at, part in shares.divide(price, tanks_of(members)) {
      part.share <= members[at].limit
    }
}

pub spec fn no_group_works(candidates: [Candidate], capacity: Liters, price: Francs) -> Bool {
  every group in 0..group_count(candidates) {
    not works(members_of(candidates, group), capacity, price)
  }
}

pub spec fn is_best(candidates: [Candidate], load: Load) -> Bool {
  any group in 0..group_count(candidates) {
    works(members_of(candidates, group), load.capacity, load.price)
      and load.parts == shares.divide(load.price, tanks_of(members_of(candidates, group)))
      and leaves_out_only_whom_it_must(candidates, group, load.capacity, load.price)
  }
}

// A candidate is only left out if no working group has both it and the older ones that were chosen.
spec fn leaves_out_only_whom_it_must(
  candidates: [Candidate],
  chosen: Int,
  capacity: Liters,
  price: Francs,
) -> Bool {
  every at in 0..candidates.size {
    every other in 0..group_count(candidates) {
      if not is_in(candidates, chosen, at)
          and is_in(candidates, other, at)
          and has_older_ones(candidates, other, chosen, at) {
        not works(members_of(candidates, other), capacity, price)
      }
    }
  }
}

// `other` has each of those in `chosen` who are older than the candidate at `at`.
spec fn has_older_ones(candidates: [Candidate], other: Int, chosen: Int, at: Int) -> Bool {
  every older in 0..at {
    if is_in(candidates, chosen, older) { is_in(candidates, other, older) }
  }
}

// Whichever group wins, nobody is booked alone, twice or unasked, or pays more than they offered.
pub spec fn is_safe_for(candidates: [Candidate], load: Load) -> Bool {
  load.parts.size >= 2
    and is_shared_by_volume(load)
    and (not has_nobody_twice(candidates) or load.parts.all_distinct(part => part.tank.request_id))
    and every part in load.parts {
      any candidate in candidates {
        candidate.tank == part.tank and part.share <= candidate.limit
      }
    }
}

pub spec fn has_nobody_twice(candidates: [Candidate]) -> Bool {
  candidates.all_distinct(it => it.tank.request_id)
}
