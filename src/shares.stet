// Divides the price of a trip among the households in a load.
import ../share/units { Francs, Liters }

// One household's septic tank, as its request describes it.
pub data Tank { request_id: Text, liters: Liters }

// A tank in a load, and what its household pays.
pub data Part { tank: Tank, share: Int }

pub fn volume_of(tanks: [Tank]) -> Int { tanks.sum(tank => tank.liters) }

// Divides the price by volume, in whole francs. Each part's fraction of a franc is carried on to
// the next, so the rounding loses nothing, and a spare franc falls to a newer request.
pub fn divide(price: Francs, tanks: [Tank]) -> List<Part> {
  require not tanks.is_empty()

  claim result.map(part => part.tank) == tanks
  claim result.sum(part => part.share) == price

  // Each share is less than a franc away from the exact one, price * liters / volume.
  claim every part in result {
    -volume_of(tanks) < part.share * volume_of(tanks) - price * part.tank.liters < volume_of(tanks)
  }

  // Nobody is paid to take part, and nobody pays more than a truck of their own would cost.
  claim every part in result { 0 <= part.share <= price }

  claim every at, part in result {
    part.share
      == rounded_share(tanks[..at].sum(it => it.liters), tanks[at].liters, volume_of(tanks), price)
  }

  volume = volume_of(tanks)
  var parts = List<Part>(), carried = 0
  for at, tank in tanks {
    invariant 0 <= carried < volume
    invariant parts.sum(part => part.share) * volume + carried
      == price * tanks[..at].sum(done => done.liters)
    invariant parts.size == at and every i, part in parts {
      part.share == rounded_share(tanks[..i].sum(it => it.liters), tanks[i].liters, volume, price)
    }

    due = price * tank.liters + carried
    proof carrying_rounds_down(
      tanks[..at].sum(it => it.liters),
      tank.liters,
      volume,
      price,
      parts.sum(part => part.share),
      carried,
    )
    parts.push(Part { tank, share: due / volume })
    carried = due % volume
  }

  parts
}

// The share that `divide` gives one tank, which has `ahead` liters before it in a load of `volume`.
pub fn share_after(ahead: Int, liters: Liters, volume: Int, price: Francs) -> Int {
  claim result == rounded_share(ahead, liters, volume, price)

  price * (ahead + liters) / volume - price * ahead / volume
}

// The shares up to any point in a load add up to their exact total, rounded down.
pub spec fn rounded_share(ahead: Int, liters: Int, volume: Int, price: Int) -> Int {
  price * (ahead + liters) / volume - price * ahead / volume
}

proof fn carrying_rounds_down(
  ahead: Int,
  liters: Int,
  volume: Int,
  price: Int,
  paid: Int,
  carried: Int,
) {
  require ahead >= 0, liters >= 0, price >= 0
  require 0 <= carried < volume, paid * volume + carried == price * ahead

  claim (price * liters + carried) / volume == rounded_share(ahead, liters, volume, price)

  prove price * ahead / volume == paid
}
