import ./filling
import ./shares { Tank }

// Each tank is named by its place in line.
fn loads_for(volumes: [Liters], capacity: Liters = 10_000, price: Francs = 30_000) -> List<Load> {
  line = List.filled_by(volumes.size, at => Tank { request_id: "{at}", liters: volumes[at] })
  filling.fill(line, capacity, price)
}

test "a request that's in no load, or can afford its share, needs nobody" {
  expect need_in([], "0", 1) is none
  expect need_in(loads_for([10_001, 4_000]), "0", 1) is none
  expect need_in(loads_for([4_000, 4_000]), "1", 15_000) is none
  expect need_in(loads_for([4_000, 4_000]), "1", 14_999) == :neighbor(100, 2_000)
}

test "the tank has to be too large for every earlier load, and not just the last" {
  expect need_in(loads_for([7_000, 9_000, 6_000]), "2", 29_999) == :neighbor(3_100, 4_000)
  expect need_in(loads_for([6_950, 9_000, 6_000]), "2", 29_999) == :neighbor(3_100, 4_000)
}

test "a later load's room makes no difference" {
  expect need_in(loads_for([9_000, 2_000]), "0", 29_999) == :neighbor(100, 1_000)
}

test "the room is exact, but only multiples of 100 liters are tried" {
  expect need_in(loads_for([7_950]), "0", 23_969) == :neighbor(2_000, 2_050)

  // 2,050 liters would bring the share down to 23,850 francs.
  expect need_in(loads_for([7_950]), "0", 23_968) == :more_than_one
}

test "the household that a spare franc falls to may need a larger tank" {
  loads = loads_for([3_000, 3_000], price: 25_001)
  expect need_in(loads, "0", 8_333) == :neighbor(3_000, 4_000)
  expect need_in(loads, "1", 8_333) == :neighbor(3_100, 4_000)
}

test "the smallest tank is found even where the next size up wouldn't do" {
  shares_with = [6_100, 6_200, 6_300, 6_400].map(
    liters => loads_for([700, 100, liters], price: 3_000)[0].parts[1].share
  )
  expect shares_with == [43, 42, 43, 42]
  expect need_in(loads_for([700, 100], price: 3_000), "1", 42) == :neighbor(6_200, 9_200)
}

// Has each size of neighbor ask in turn, and fills the loads again to see what came of it.
fn need_by_trying(
  volumes: [Liters],
  capacity: Liters,
  price: Francs,
  id: Str,
  limit: Int,
) -> Need? {
  loads = loads_for(volumes, capacity: capacity, price: price)
  load = try loads.first_where(it => it.part_for(id) is not none)
  if (try load.part_for(id)).share <= limit { return none }

  for liters in 100..=capacity by 100 {
    for after in loads_for(volumes + [Liters(liters)], capacity: capacity, price: price) {
      if after.part_for("{volumes.size}") is not none
          and after.part_for(id) is some(part)
          and part.share <= limit {
        return :neighbor(liters, capacity - load.parts.sum(it => it.tank.liters))
      }
    }
  }

  :more_than_one
}

// These make lines of several loads, with limits near the shares, and prices where a franc matters.
type SmallTank = Int where 100 <= it <= 2_100
type SmallTruck = Int where 1_500 <= it <= 3_000
type SmallPrice = Int where 1 <= it <= 60
type Percent = Int where 40 <= it <= 105

test "each household needs what trying every neighbor finds" (
  tanks: List<SmallTank>,
  capacity: SmallTruck,
  small_price: SmallPrice,
  percent: Percent,
) {
  volumes = tanks[..min(tanks.size, 8)].map(liters => Liters(liters))
  price = Francs(small_price * each(1, 997))
  loads = loads_for(volumes, capacity: capacity, price: price)
  for part in loads.flat_map(load => load.parts) {
    (id, limit) = (part.tank.request_id, max(1, part.share * percent / 100))
    expect need_in(loads, id, limit) == need_by_trying(volumes, capacity, price, id, limit)
  }
}

test "the largest truck and price don't overflow" {
  loads = loads_for([100], capacity: 100_000, price: 10_000_000)
  expect need_in(loads, "0", 10_000) == :neighbor(99_900, 99_900)
  expect need_in(loads, "0", 9_999) == :more_than_one
}
