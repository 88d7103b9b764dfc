import random

// A tank's id is its place in line, and each pair is a volume and a limit.
fn line_of(requests: [(Int, Int)]) -> List<Candidate> {
  List.filled_by(requests.size, at => Candidate {
    tank: Tank { request_id: at.zero_pad(2), liters: requests[at].0 },
    limit: requests[at].1,
  })
}

// Returns each member's place in line and share.
fn suggested(requests: [(Int, Int)], price: Francs = 30_000) -> List<(Int, Int)> {
  candidates = candidates_in(line_of(requests), 10_000, price)
  load = best_load(candidates, 10_000, price) else return []
  load.parts.map(part => (part.tank.request_id.to_int() else never, part.share))
}

test "a group works if each share is within its limit, to the franc" {
  expect suggested([(4_000, 12_631), (4_000, 10_000), (5_500, 17_369)])
    == [(0, 12_631), (2, 17_369)]
  expect suggested([(4_000, 12_630), (4_000, 10_000), (5_500, 17_369)]).is_empty()
  expect suggested([(4_000, 12_631), (4_000, 10_000), (5_500, 17_368)]).is_empty()
}

test "a group has two or more, and fits the truck" {
  expect suggested([]).is_empty() and suggested([(4_000, 30_000)]).is_empty()
  expect suggested([(4_000, 30_000), (6_001, 30_000)]).is_empty()
  expect suggested([(4_000, 30_000), (6_000, 30_000)]) == [(0, 12_000), (1, 18_000)]
}

test "the group with the older candidate wins, even if it's less full" {
  expect suggested([(3_000, 12_000), (4_000, 12_000), (5_000, 19_000), (6_000, 18_000)])
    == [(0, 11_250), (2, 18_750)]
}

test "a candidate's part of a full truck is rounded down" {
  expect suggested([(5_000, 15_000), (5_000, 15_001)], price: 30_001) == [(0, 15_000), (1, 15_001)]
}

test "only the 12 oldest candidates count, and those who aren't candidates take no place" {
  (large, pair) = (List.filled(10, (9_500, 28_500)), [(4_000, 13_000), (5_500, 18_000)])
  expect suggested(large + pair).size == 2
  expect suggested(large + [(9_500, 28_500)] + pair).is_empty()
  expect suggested(large + [each((9_500, 28_499), (10_001, 90_000))] + pair).size == 2
}

// ## A slow model, which shares no code with the search

fn model(requests: [(Int, Int)], price: Francs) -> List<(Int, Int)> {
  var groups: List<List<Int>> = [[]], candidates = List<Int>()
  for place, (liters, limit) in requests {
    if candidates.size == 12 or liters > 10_000 or limit < price * liters / 10_000 { continue }
    candidates.push(place)
    groups = groups + groups.map(group => group + [place])
  }

  var best = List<(Int, Int)>()
  for group in groups {
    volume = group.sum(place => requests[place].0)
    if group.size < 2 or volume > 10_000 { continue }

    // Those up to each member pay their part of the price between them, rounded down.
    paid =
      List.filled_by(group.size + 1, n => price * group[..n].sum(it => requests[it].0) / volume)
    quoted = List.filled_by(group.size, at => (group[at], paid[at + 1] - paid[at]))
    if quoted.any(((place, share)) => share > requests[place].1) { continue }
    decider = candidates.first_where(place => group.has(place) != best.any(it => it.0 == place))
    if decider is some(place) and group.has(place) { best = quoted }
  }

  best
}

test "the suggestion is the model's, for limits near what a load would cost" (seed: u32) {
  var rng = random.new(seed)
  price = [7, 30_000, 30_001, 9_999_999][rng.below(4)]
  (count, largest) = (rng.below(17), [5, 12, 21][rng.below(3)])
  requests = List.filled_by(count, _ => {
    liters = 500 * (1 + rng.below(largest))
    limit = price * liters / (10_000 - 500 * rng.below(4)) + rng.below(3) - 1
    (liters, limit.clamp(1, 10_000_000))
  })

  expect suggested(requests, price: price) == model(requests, price)
}
