// Why the search may skip a group, and may stop at the first that works.
part of grouping

// Rounding moves a share by less than a franc, so it can't make up for a whole one.
proof fn a_franc_short_fails(
  members: [Candidate],
  member: Candidate,
  capacity: Liters,
  price: Francs,
) {
  require members.has(member)
  require (member.limit + 1) * members.sum(it => it.tank.liters) <= price * member.tank.liters

  claim not works(members, capacity, price)

  if not works(members, capacity, price) { return }
  at = members.find(member) else return
  volume = members.sum(it => it.tank.liters)
  prove volume == shares.volume_of(tanks_of(members))
  parts = shares.divide(price, tanks_of(members))
  prove parts.size == members.size
  part = parts[at]
  prove part.tank == member.tank
  prove part.share * volume > member.limit * volume
}

proof fn largest_is_fairest(candidates: [Candidate], chosen: Int, capacity: Liters, price: Francs) {
  require candidates.size <= most_candidates, 0 <= chosen < group_count(candidates)
  require every other in chosen + 1..group_count(candidates) {
    not works(members_of(candidates, other), capacity, price)
  }

  claim leaves_out_only_whom_it_must(candidates, chosen, capacity, price)

  prove every at in 0..candidates.size {
    every other in 0..group_count(candidates) {
      if not is_in(candidates, chosen, at)
          and is_in(candidates, other, at)
          and has_older_ones(candidates, other, chosen, at) {
        other > chosen
      }
    }
  } by {
    older_bits_are_no_less(candidates, other, chosen, at)
    next_bit_decides(other, chosen, candidates.size - 1 - at)
  }
}

proof fn older_bits_are_no_less(candidates: [Candidate], other: Int, chosen: Int, at: Int) {
  require 0 <= at <= candidates.size <= most_candidates
  require 0 <= chosen < group_count(candidates), 0 <= other < group_count(candidates)
  require has_older_ones(candidates, other, chosen, at)

  claim other >> (candidates.size - at) >= chosen >> (candidates.size - at)

  if at > 0 {
    older_bits_are_no_less(candidates, other, chosen, at - 1)
    prove if is_in(candidates, chosen, at - 1) { is_in(candidates, other, at - 1) }
    next_bit_decides(other, chosen, candidates.size - at)
  }
}

proof fn next_bit_decides(other: Int, chosen: Int, bit: Int) {
  require 0 <= other < 4_096, 0 <= chosen < 4_096, 0 <= bit < 12
  require other >> (bit + 1) >= chosen >> (bit + 1)

  claim if (other >> bit) & 1 >= (chosen >> bit) & 1 { other >> bit >= chosen >> bit }
  claim if (other >> bit) & 1 > (chosen >> bit) & 1 { other > chosen }
}
