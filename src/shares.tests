fn shares_of(price: Francs, volumes: [Int]) -> List<Int> {
  tanks = volumes.map(liters => Tank { request_id: "", liters })
  divide(price, tanks).map(part => part.share)
}

test "the price is divided by volume" {
  expect shares_of(30_000, [2_000, 3_000, 5_000]) == [6_000, 9_000, 15_000]
}

test "a household that's alone pays for the whole trip" {
  expect shares_of(30_000, [100]) == [30_000]
}

test "a franc that can't be divided falls to the newer request" {
  expect shares_of(25_000, [3_000, 3_000, 3_000]) == [8_333, 8_333, 8_334]
  expect shares_of(1, [100, 100]) == [0, 1]
}

test "the largest amounts don't overflow" {
  expect shares_of(10_000_000, [99_900, 100]) == [9_990_000, 10_000]
}
