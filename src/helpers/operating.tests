// What the operator does in a scene, and what they're shown.
import calls { Edit, Seen }
import time
import server/scenarios { TestClient }
import ../../share/neighborhoods { Neighborhood }
import ../../share/reasons { Reason }
import ../board { Line }
import ../confirming { Quote }
import ../reviews { NewShares }
import ../setting_aside
import ../trips { Plan }
import ../truck { Terms }
import ./accounts { signed_in }
import ./households { request_of }

// Scenes begin on March 1.
pub fn march(day: Int) -> time.Date { time.Date.of(2027, 3, day) else panic("no such day") }

// ## The truck

pub fn set_truck(operator: TestClient, capacity: Int, price: Int) {
  saved = operator.send(Server.truck.current())
  truck = Terms { capacity, price, phone: "77 000 00 00" }
  _ = operator.send(Server.truck.save(Edit.of(saved, some(truck))))
}

// Signs the operator in, with a truck that takes 10,000 liters for 30,000 francs.
pub fn operator_with_truck() -> TestClient {
  operator = signed_in("admin")
  set_truck(operator, 10_000, 30_000)
  operator
}

// ## Loads

// A neighborhood's page on the board.
pub fn board_page(operator: TestClient, neighborhood: Neighborhood = :yoff) -> Line {
  operator.send(Server.board.one(neighborhood))
}

pub fn set_household_aside(operator: TestClient, household: TestClient, reason: Reason) {
  operator.send(Server.setting_aside.set_aside(request_of(household).id, reason))
}

pub fn put_household_back(operator: TestClient, household: TestClient) {
  operator.send(Server.setting_aside.put_back(request_of(household).id))
}

pub fn finish_review(operator: TestClient, seen: NewShares?) {
  operator.send(Server.reviews.finish(Seen.of(seen else panic("there's no review"))))
}

pub fn first_quote(operator: TestClient, neighborhood: Neighborhood = :yoff) -> Quote {
  board_page(operator, neighborhood: neighborhood).loads[0].quote
}

pub fn confirm_quote(operator: TestClient, quote: Quote, day: time.Date = march(2)) -> Text {
  operator.send(Server.confirming.confirm(Seen.of(quote), day))
}

// Confirms Yoff's first load for March 2, and returns the trip's id.
pub fn confirm_first(operator: TestClient) -> Text {
  confirm_quote(operator, first_quote(operator))
}

// ## Trips

pub fn seen_plan(operator: TestClient, id: Str) -> Seen<Plan> {
  Seen.of(operator.send(Server.trips.sheet(id)).plan)
}

// Moves a trip to today, which is March 1, and marks it as done.
pub fn finish_today(operator: TestClient, id: Str) {
  operator.send(Server.trips.move_to(seen_plan(operator, id), march(1)))
  operator.send(Server.trips.finish(seen_plan(operator, id)))
}
