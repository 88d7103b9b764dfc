import sim
import tasks

// Each tank is named by its place in line.
fn line_of(volumes: [Liters]) -> List<Tank> {
  List.filled_by(volumes.size, at => Tank { request_id: "{at}", liters: volumes[at] })
}

fn tanks_in(load: Load) -> List<Tank> { load.parts.map(part => part.tank) }

// Returns the volumes in each load of a truck that holds 10,000 liters.
fn filled(volumes: [Liters]) -> List<List<Int>> {
  fill(line_of(volumes), 10_000, 30_000).map(load => load.parts.map(part => Int(part.tank.liters)))
}

test "an empty line makes no loads" { expect filled([]).is_empty() }

test "a load may be exactly full, but not a liter over" {
  expect filled([6_000, 4_000]) == [[6_000, 4_000]]
  expect filled([6_000, 4_001]) == [[6_000], [4_001]]
}

test "the older of two tanks gets the last of the room, even if the newer would fill it better" {
  expect filled([6_000, 3_000, 4_000]) == [[6_000, 3_000], [4_000]]
}

test "a small tank tops up a load that an older one didn't fit" {
  expect filled([7_000, 5_000, 2_000, 4_000]) == [[7_000, 2_000], [5_000, 4_000]]
}

test "a tank that's larger than the truck holds nobody up" {
  expect filled([10_001, 10_000, 500]) == [[10_000], [500]]
}

// These are near a truck's size, so that generated lines often spill into several loads.
type Hundreds = Int where 1 <= it <= 110

fn line_from(sizes: [Hundreds]) -> List<Tank> { line_of(sizes.map(size => Liters(size * 100))) }

// Fills one truck at a time, as a driver would by going down the list.
fn fill_by_hand(line: [Tank]) -> List<List<Tank>> {
  var loads = List<List<Tank>>(), left = line.filter(tank => tank.liters <= 10_000)
  while not left.is_empty() {
    var load = List<Tank>(), room = 10_000
    for tank in left {
      if tank.liters > room { continue }
      room -= tank.liters
      load.push(tank)
    }

    left.retain(tank => not load.has(tank))
    loads.push(load)
  }

  loads
}

test "the loads are those that filling one truck at a time gives" (sizes: List<Hundreds>) {
  line = line_from(sizes)
  expect fill(line, 10_000, 30_000).map(tanks_in) == fill_by_hand(line)
}

test "a newcomer never moves a neighbor to another load" (sizes: List<Hundreds>, extra: Hundreds) {
  after = fill(line_from(sizes + [extra]), 10_000, 30_000)
  for number, load in fill(line_from(sizes), 10_000, 30_000) {
    expect load.parts.all(part => tanks_in(after[number]).has(part.tank))
  }
}

test "confirming one load leaves the others as they were" (sizes: List<Hundreds>) {
  line = line_from(sizes)
  loads = fill(line, 10_000, 30_000)
  for confirmed in loads {
    rest = line.filter(tank => confirmed.part_for(tank.request_id) is none)
    expect fill(rest, 10_000, 30_000) == loads.filter(load => load != confirmed)
  }
}

// The one tank has 600 liters, and its share is 900 francs.
fn load_of_one(capacity: Liters, price: Francs) -> Load {
  Load {
    capacity,
    price,
    parts: [Part { tank: Tank { request_id: "a", liters: 600 }, share: 900 }],
  }
}

test "a load can't be over capacity, or have shares that miss the price" {
  sim.allow_panics(3)
  expect load_of_one(600, 900).liters() == 600
  expect tasks.isolated(() => load_of_one(599, 900)) fails _
  for price in [899, 901] { expect tasks.isolated(() => load_of_one(600, price)) fails _ }
}

test "a line of 3,000 households is filled" {
  loads = fill(line_of(List.filled(3_000, Liters(3_000))), 10_000, 30_000)
  expect loads.size == 1_000 and loads[999].part_for("2999")?.share == 10_000
}
