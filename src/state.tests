// These tests break each rule in `State.rules` on purpose. The mutations never do, so nothing else
// would notice if a rule were weakened or removed.

import ./filling
import ./lines
import ./shares { Part, Tank }
import ./helpers/sample_state {
  disable_binta, edit_request, put_request, sample_truck, two_waiting,
}

// Returns the name of the rule that stops this edit, if any does. "moussa" is the operator.
fn broken_rule(before: State, user_id: Str, make_edit: fn(edit State)) -> Text? {
  role: Role = if user_id == "moussa" { :operator } else { :household }
  var after = copy before, tx = saved_state.fake_tx(user_id, Moment.epoch(), role.rank())
  make_edit(edit after)
  saved_state.run_rules(before, after, edit tx)
  tx.broken_rule.map(error => "{error.text()}")
}

fn erase(edit db: State, id: Str) {
  db.requests.remove(id)
  db.limits.remove(id)
  db.contacts.remove(id)
}

fn set_stage(edit db: State, id: Str, stage: Stage) {
  edit_request(edit db, id, request => { request.stage = stage })
}

test "only an operator can set someone else's name" {
  expect broken_rule(State {}, each("awa", "moussa"), db => db.names.put("awa", "Awa")) is none
  expect broken_rule(State {}, "binta", db => db.names.put("awa", "Awa"))
    == "only an operator can set someone else's name"
}

test "only an operator sets the truck" {
  expect broken_rule(State {}, "moussa", db => { db.truck = sample_truck }) is none
  expect broken_rule(State {}, "awa", db => { db.truck = sample_truck })
    == "only an operator sets the truck"
}

test "only its household makes, changes or withdraws a request" {
  (before, other) = (two_waiting(), each("binta", "moussa"))
  rule = "only its household makes, changes or withdraws a request"
  expect broken_rule(before, "coumba", db => put_request(edit db, "coumba", 500)) is none
  expect broken_rule(before, "awa", db => put_request(edit db, "awa", 500)) is none
  expect broken_rule(before, other, db => put_request(edit db, each("awa", "coumba"), 500)) == rule
  expect broken_rule(before, other, db => db.requests.remove("awa")) == rule
}

test "an operator's account doesn't get a new request" {
  // The call began while the account was still a household's.
  var tx = saved_state.fake_tx("", Moment.epoch())
  id = members.add_account(edit tx, "binta", members.no_password(), database).id
  members.set_role(edit tx, id, Role.operator.rank(), members.allowed_by_app(), database)
  var after = State {}, own_tx = saved_state.fake_tx(id, Moment.epoch())
  own_tx.members = tx.members
  put_request(edit after, id, 500)
  saved_state.run_rules(State {}, after, edit own_tx)
  expect own_tx.broken_rule?.text() == "an operator's account doesn't get a new request"
}

test "a request keeps its household, neighborhood and date" {
  expect broken_rule(two_waiting(), "awa", db => edit_request(edit db, "awa", request => {
    match each(1, 2, 3) {
      1 => request.household_id = "coumba"
      2 => request.neighborhood = :ngor
      else => request.asked_at = Moment.epoch() + 1h
    }
  })) == "a request keeps its household, neighborhood and date"
}

test "a new request goes to the back of the line" {
  name = each("aby", "baye")
  expect broken_rule(two_waiting(), name, db => put_request(edit db, name, 500))
    == "a new request goes to the back of the line"
}

test "only an operator takes a request out of the line" {
  rule = "only an operator takes a request out of the line"
  aside = Stage.set_aside(:unreachable)
  expect broken_rule(two_waiting(), "moussa", db => set_stage(edit db, "awa", aside)) is none
  expect broken_rule(two_waiting(), each("awa", "binta"), db => set_stage(edit db, "awa", aside))
    == rule

  var before = two_waiting()
  set_stage(edit before, "awa", :set_aside(:over_limit))
  expect broken_rule(before, "awa", db => set_stage(edit db, "awa", :waiting)) is none
  expect broken_rule(before, "binta", db => set_stage(edit db, "awa", :waiting)) == rule

  // Only she can ask to come back, and that doesn't change the reason.
  asking = Stage.asking_back(:over_limit)
  expect broken_rule(before, "awa", db => set_stage(edit db, "awa", asking)) is none
  expect broken_rule(before, "binta", db => set_stage(edit db, "awa", asking)) == rule
  set_stage(edit before, "awa", each(:waiting, aside))
  expect broken_rule(before, "awa", db => set_stage(edit db, "awa", asking)) == rule
}

test "only an operator puts a request back, unless it was over its limit and no longer is" {
  rule = "only an operator puts a request back, unless it was over its limit and no longer is"
  reason: Reason = each(:over_limit, :unreachable, :out_of_area, :account_disabled)
  var before = two_waiting()
  set_stage(edit before, "awa", each(:set_aside(reason), :asking_back(reason)))
  expect broken_rule(before, "moussa", db => set_stage(edit db, "awa", :waiting)) is none

  // Her share would be 12,000 francs, and a tank that's larger than the truck has none.
  expect broken_rule(before, "awa", db => put_request(edit db, "awa", 4_000, limit: 11_999)) == rule
  expect broken_rule(before, "awa", db => put_request(edit db, "awa", 10_001)) == rule
  expect broken_rule(before, "awa", db => put_request(edit db, "awa", 4_000, limit: 12_000))
    == if reason is :over_limit { none } else { some(Text(rule)) }
}

test "only its household changes a limit or an address" {
  (before, other) = (two_waiting(), each("binta", "moussa"))
  rule = "only its household changes a limit or an address"
  raised = Private(each("awa", other), Francs(99_000))
  expect broken_rule(before, other, db => db.limits.put("awa", raised)) == rule
  expect broken_rule(before, other, db => db.contacts.remove("awa")) == rule
}

test "a limit and an address go with their request" {
  expect broken_rule(two_waiting(), "awa", db => {
    db.requests.remove("awa")
    if each(true, false) { db.limits.remove("awa") } else { db.contacts.remove("awa") }
  }) == "a limit and an address go with their request"
}

test "a phone number is saved with 7 to 15 digits" {
  (rule, phone) = ("a phone number is saved with 7 to 15 digits", Phone("1234567890123456"))
  (contact, truck) =
    (Private("awa", Contact { address: "By the mosque", phone }), Truck { ..sample_truck, phone })
  var before = two_waiting()
  expect broken_rule(before, "awa", db => db.contacts.put("awa", contact)) == rule
  expect broken_rule(before, "moussa", db => { db.truck = truck }) == rule

  // One that an earlier release saved stops nothing else.
  before.contacts.put("awa", contact)
  before.truck = truck
  expect broken_rule(before, "moussa", db => force_trip(edit db)) is none
}

// Saves a trip for Awa and Binta, with none of the checks that confirming makes. Their shares of
// 30,000 francs are 12,000 and 18,000.
fn force_trip(edit db: State, id: Str = "trip", capacity: Liters = 10_000, price: Francs = 30_000) {
  line = [Tank { request_id: "awa", liters: 4_000 }, Tank { request_id: "binta", liters: 6_000 }]
  load = filling.fill(line, capacity, price)[0]
  db.trips.put(id, Trip { neighborhood: :yoff, day: time.date(Moment.epoch()), load })
  for tank in line { set_stage(edit db, tank.request_id, :confirmed(id)) }
}

fn force_cancel(edit db: State) {
  db.trips.remove("trip")
  for id in ["awa", "binta"] { set_stage(edit db, id, :waiting) }
}

fn one_trip() -> State {
  var db = two_waiting()
  force_trip(edit db)
  db
}

test "a disabled account isn't put in line or on a trip" {
  var before = two_waiting()
  var tx = disable_binta(edit before)
  is_put_back = each(true, false)
  if is_put_back { set_stage(edit before, "binta", :set_aside(:unreachable)) }

  var after = copy before
  if is_put_back { set_stage(edit after, "binta", :waiting) } else { force_trip(edit after) }
  saved_state.run_rules(before, after, edit tx)
  expect tx.broken_rule?.text() == "a disabled account isn't put in line or on a trip"
}

test "only an operator changes a trip" {
  expect broken_rule(two_waiting(), "moussa", db => force_trip(edit db)) is none
  expect broken_rule(two_waiting(), "awa", db => force_trip(edit db)) is not none
  expect broken_rule(one_trip(), "awa", db => db.trips.remove("trip"))
    == "only an operator changes a trip"
}

test "no confirmed share is over its household's limit" {
  var before = two_waiting()
  put_request(edit before, "binta", 6_000, limit: 17_999)
  expect broken_rule(before, "moussa", db => force_trip(edit db))
    == "no confirmed share is over its household's limit"
}

test "a trip has the truck's capacity and price" {
  rule = "a trip has the truck's capacity and price"
  expect broken_rule(two_waiting(), "moussa", db => force_trip(edit db, capacity: 10_001)) == rule
  expect broken_rule(two_waiting(), "moussa", db => force_trip(edit db, price: 29_000)) == rule
}

test "a trip takes waiting requests from one neighborhood" {
  var before = two_waiting()
  edit_request(edit before, "binta", request => {
    match each(1, 2, 3) {
      1 => request.neighborhood = :ngor
      2 => request.liters = 7_000
      else => request.stage = :confirmed("another trip")
    }
  })

  expect broken_rule(before, "moussa", db => force_trip(edit db))
    == "a trip takes waiting requests from one neighborhood"
}

test "a trip is one of the loads that its line makes, or its suggestion" {
  // Aby asked first, so she and Awa fill the first load, and Binta has to wait for the second.
  var before = two_waiting()
  put_request(edit before, "aby", 5_000)
  expect broken_rule(before, "moussa", db => force_trip(edit db))
    == "a trip is one of the loads that its line makes, or its suggestion"
}

// Saves a trip for these requests, as if it had been suggested.
fn force_suggestion(edit db: State, ids: [Str], passed_over_ids: List<Text>) {
  tanks = lines.line_in(db, :yoff).filter(tank => ids.has(tank.request_id))
  load = filling.fill(tanks, 10_000, 30_000)[0]
  day = time.date(Moment.epoch())
  db.trips.put("trip", Trip { neighborhood: :yoff, day, load, passed_over_ids })
  db.set_stages(load, :confirmed("trip"))
}

test "a trip that's no load of its line's has to be the suggestion, and pass over just whom that does" {
  rule = "a trip is one of the loads that its line makes, or its suggestion"
  var before = State { truck: sample_truck }
  put_request(edit before, "awa", 4_000, limit: 13_000)
  put_request(edit before, "binta", 4_000, limit: 10_000)
  for id in ["coumba", "dame"] { put_request(edit before, id, 5_500, limit: 18_000) }

  expect broken_rule(
    before,
    "moussa",
    db => force_suggestion(edit db, ["awa", "coumba"], ["binta"]),
  ) is none
  wrong: List<Text> = each([], ["binta", "dame"], ["binta", "binta"])
  expect broken_rule(before, "moussa", db => force_suggestion(edit db, ["awa", "coumba"], wrong))
    == rule

  // This group works too, but Coumba asked before Dame.
  expect broken_rule(
    before,
    "moussa",
    db => force_suggestion(edit db, ["awa", "dame"], ["binta", "coumba"]),
  ) == rule

  // Dame's own load is ready, so nothing is suggested, and hers passes nobody over.
  put_request(edit before, "dame", 5_500)
  expect broken_rule(
    before,
    "moussa",
    db => force_suggestion(edit db, ["awa", "coumba"], ["binta"]),
  ) == rule
  expect broken_rule(before, "moussa", db => force_suggestion(edit db, ["dame"], ["binta"])) == rule
}

test "a trip keeps its list of those that it passed over" {
  expect broken_rule(one_trip(), "moussa", db => {
    _ = db.trips.update("trip", trip => trip.passed_over_ids.push("aby"))
  }) == "a trip keeps its list of those that it passed over"
}

test "a confirmed share never changes" {
  var before = one_trip()
  before.truck = Truck { ..sample_truck, price: 20_000 }
  expect broken_rule(before, "moussa", db => force_trip(edit db, price: 20_000))
    == "a confirmed share never changes"
}

test "a trip that's done or paid for isn't canceled" {
  var before = one_trip()
  expect broken_rule(before, "moussa", db => force_cancel(edit db)) is none
  _ = before.trips.update("trip", trip => {
    if each(true, false) { trip.is_done = true } else { trip.paid_ids.push("awa") }
  })

  expect broken_rule(before, "moussa", db => force_cancel(edit db))
    == "a trip that's done or paid for isn't canceled"
}

test "the truck isn't made too small for a confirmed trip" {
  var before = one_trip()
  smaller = Truck { ..sample_truck, capacity: 9_999 }
  expect broken_rule(before, "moussa", db => { db.truck = each(some(smaller), none) })
    == "the truck isn't made too small for a confirmed trip"

  // If an earlier release left it too small, the rest of its terms can still be changed.
  before.truck = smaller
  expect broken_rule(before, "moussa", db => { db.truck = Truck { ..smaller, price: 1 } }) is none
}

test "a confirmed request and its limit stay as they are" {
  expect broken_rule(one_trip(), "awa", db => {
    match each(1, 2, 3, 4) {
      1 => erase(edit db, "awa")
      2 => edit_request(edit db, "awa", request => { request.liters = 9_000 })
      3 => set_stage(edit db, "awa", :waiting)
      else => db.limits.put("awa", Private("awa", Francs(1)))
    }
  }) == "a confirmed request and its limit stay as they are"
}

test "after a withdrawal, an operator reviews the shares before confirming" {
  rule = "after a withdrawal, an operator reviews the shares before confirming"
  expect broken_rule(two_waiting(), "awa", db => erase(edit db, "awa")) == rule

  var flagged = two_waiting()
  flagged.reviews.put("yoff", Review { earlier_shares: Map() })
  expect broken_rule(flagged, "awa", db => erase(edit db, "awa")) is none
  expect broken_rule(flagged, "moussa", db => db.reviews.remove("yoff")) is none
  expect broken_rule(flagged, "awa", db => db.reviews.remove("yoff")) == rule
  expect broken_rule(flagged, "moussa", db => {
    db.reviews.remove("yoff")
    match each(1, 2, 3) {
      1 => force_trip(edit db)
      2 => set_stage(edit db, "awa", :set_aside(:unreachable))
      else => db.truck = Truck { ..sample_truck, price: 40_000 }
    }
  }) == rule
}

test "a review isn't dropped while someone is set aside" {
  var before = two_waiting()
  before.reviews.put("yoff", Review { earlier_shares: Map() })
  set_stage(edit before, "awa", each(:set_aside(:unreachable), :asking_back(:unreachable)))
  expect broken_rule(before, "binta", db => erase(edit db, "binta")) is none
  expect broken_rule(before, "binta", db => {
    erase(edit db, "binta")
    db.reviews.remove("yoff")
  }) == "after a withdrawal, an operator reviews the shares before confirming"
}

test "a withdrawal that leaves nobody waiting or set aside leaves no review" {
  var before = two_waiting()
  erase(edit before, "binta")
  before.reviews.put("yoff", Review { earlier_shares: Map() })
  set_stage(edit before, "awa", each(:waiting, :set_aside(:unreachable)))
  expect broken_rule(before, "awa", db => erase(edit db, "awa"))
    == "a withdrawal that leaves nobody waiting or set aside leaves no review"
}

// ## Invariants

test "each request has its own limit and address, and there are no others" {
  expect broken_rule(two_waiting(), "awa", db => match each(1, 2, 3, 4) {
    1 => db.limits.remove("awa")
    2 => db.contacts.remove("awa")
    3 => db.limits.put("no such request", Private("awa", Francs(1)))
    else => db.requests.put("coumba", db.requests.get("awa") else never)
  }) == "each request has its own limit and address, and there are no others"
}

test "a booked request is in its trip's load" {
  var before = one_trip()
  put_request(edit before, "coumba", 500)
  expect broken_rule(before, "moussa", db => match each(1, 2, 3, 4) {
    1 => db.trips.remove("trip")
    2 => set_stage(edit db, "coumba", :confirmed("trip"))
    3 => set_stage(edit db, "coumba", :confirmed("no such trip"))
    else => set_stage(edit db, "coumba", :emptied("trip"))
  }) == "a booked request is in its trip's load"
}

test "a trip's requests are booked on it" {
  expect broken_rule(one_trip(), "moussa", db => {
    if each(true, false) {
      set_stage(edit db, "awa", :emptied("trip"))
    } else {
      _ = db.trips.update("trip", trip => { trip.is_done = true })
    }
  }) == "a trip's requests are booked on it"
}

// Says whether a release would start on a saved trip of 30,000 francs with these parts. No change
// can get this far, since a new trip has to be one of its line's loads.
fn has_fair_shares(parts: [(Str, Liters, Int)]) -> Bool {
  load = Load {
    capacity: 10_000,
    price: 30_000,
    parts: parts.map(((id, liters, share)) => Part {
      tank: Tank { request_id: id, liters },
      share,
    }),
  }

  var db = State {}
  db.trips.put("trip", Trip { neighborhood: :yoff, day: time.date(Moment.epoch()), load })
  agreement.check_shares(State {}, db)
}

test "a trip has each request once, and shares its price by volume" {
  expect has_fair_shares([("awa", 4_000, 12_000), ("binta", 6_000, 18_000)])
  expect has_fair_shares([("awa", 3_000, 12_858), ("binta", 4_000, 17_142)])
  expect not has_fair_shares([("awa", 4_000, 12_001), ("binta", 6_000, 17_999)])
  expect not has_fair_shares([("awa", 5_000, 15_000), ("awa", 5_000, 15_000)])
}

test "the rules accept the largest load there can be, of 1,000 households" {
  set_time_limit(2m)
  var before = State { truck: Truck { ..sample_truck, capacity: 100_000 } }
  for number in 0..1_000 { put_request(edit before, number.zero_pad(4), 100) }

  load = lines.loads_in(before, :yoff)[0]
  expect load.parts.size == 1_000
  expect broken_rule(before, "moussa", db => {
    db.set_stages(load, :confirmed("trip"))
    db.trips.put("trip", Trip { neighborhood: :yoff, day: time.date(Moment.epoch()), load })
  }) is none
}
