// What a household does in a scene, and what it's told.
import calls { Edit }
import time
import server/scenarios { TestClient }
import ../../share/neighborhoods { Neighborhood }
import ../requests { Details, OwnRequest }
import ./accounts { joined }

pub fn details_for(name: Str, liters: Int, limit: Int = 30_000) -> Details {
  Details { liters, limit, address: "Villa {name}", phone: "77 111 11 11" }
}

pub fn ask(
  household: TestClient,
  name: Str,
  liters: Int,
  limit: Int = 30_000,
  neighborhood: Neighborhood = :yoff,
) {
  household.send(Server.requests.add(neighborhood, details_for(name, liters, limit: limit)))
}

// Has a new household join and make a request.
pub fn asking(
  name: Str,
  liters: Int,
  limit: Int = 30_000,
  neighborhood: Neighborhood = :yoff,
) -> TestClient {
  household = joined(name)
  ask(household, name, liters, limit: limit, neighborhood: neighborhood)
  household
}

pub fn request_of(household: TestClient) -> OwnRequest {
  household.send(Server.requests.mine()) else panic("they have no request")
}

pub fn change_request(household: TestClient, liters: Int? = none, limit: Int? = none) {
  OwnRequest { id, details, .. } = request_of(household)
  changed = Details {
    ..details,
    liters: liters else details.liters,
    limit: limit else details.limit,
  }

  _ = household.send(Server.requests.change(id, Edit.of(details, changed)))
}

pub fn withdraw_request(household: TestClient) {
  household.send(Server.requests.withdraw(request_of(household).id))
}

pub fn confirmed_share(household: TestClient) -> Int? {
  if request_of(household).standing is :confirmed(booking) { booking.load.own_share } else { none }
}

pub fn booked_day(household: TestClient) -> time.Date? {
  if request_of(household).standing is :confirmed(booking) { booking.day } else { none }
}
