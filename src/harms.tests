// Four neighbors and the operator act in a generated order, often on what they saw earlier. After
// each step, this looks for what would hurt them, using only what they're shown.
import calls { ExportCall, Seen }
import server/scenarios { TestClient, stored_rows }
import ../share/reasons { Reason }
import ./confirming { Quote }
import ./main { play }
import ./requests
import ./schedule
import ./setting_aside
import ./standing
import ./trips
import ./helpers/accounts { joined }
import ./helpers/households {
  ask, asking, change_request, details_for, request_of, withdraw_request,
}
import ./helpers/operating {
  board_page, finish_review, finish_today, march, operator_with_truck, seen_plan, set_truck,
}
import ./helpers/racing { is_accepted }
import ./helpers/suggesting { the_three }

type Who = Int where 0 <= it <= 3
type Units = Int where 1 <= it <= 8

type Step =
  | ask(who: Who, liters: Units, limit: Units)
  | withdraw(Who)
  | set_aside(who: Who, reason: Reason)
  | put_back(Who)
  | decline(Who)
  | set_truck(capacity: Units, price: Units)
  | review
  | look
  | confirm
  | look_and_confirm
  | cancel
  | finish

type Street {
  operator: TestClient,
  households: List<TestClient>,
  capacity: Int = 10_000,
  price: Int = 30_000,
  last_seen: Quote? = none,
  is_review_due: Bool = false,
  passed_over: List<(Text, Text)> = [],  // a trip's id, and a request's
}

test "in any order of events, nobody is overcharged and no truck is overfilled" (steps: List<Step>)
    with scenarios {
  set_time_limit(3m)
  play(() => {
    operator = operator_with_truck()
    act_out(
      operator,
      ["a", "b", "c", "d"].map(name => asking(name, 3_000)),
      steps[..min(steps.size, 25)],
    )
  })
}

test "from a stuck neighborhood, no order of events overcharges, overfills or miscounts passing over" (
  steps: List<Step>,
) with scenarios {
  set_time_limit(3m)
  play(() => {
    (operator, (awa, binta, coumba)) = (operator_with_truck(), the_three())
    households: List<TestClient> = [awa, binta, coumba, asking("Dame", 6_000, limit: 18_000)]
    act_out(
      operator,
      households,
      [Step.look] + steps[..min(steps.size, 20)] + [Step.look_and_confirm],
    )
  })
}

test "whatever came before, a neighbor with the volume that a household is shown is enough" (
  steps: List<Step>,
) with scenarios {
  set_time_limit(3m)
  play(() => {
    // They begin in three loads, and each is over its limit.
    var street = Street {
      operator: operator_with_truck(),
      households: [("a", 7_000), ("b", 4_000), ("c", 6_500), ("d", 1_000)].map(
        ((name, liters)) => asking(name, liters, limit: liters * 18 / 5)
      ),
    }

    newcomer = joined("newcomer")
    street.check_needs(newcomer)
    for step in steps[..min(steps.size, 8)] { street.act(step) }
    street.check_needs(newcomer)
  })
}

fn act_out(operator: TestClient, households: List<TestClient>, steps: [Step]) {
  var street = Street { operator, households }
  for step in steps {
    street.act(step)
    street.check_what_households_see()
    street.check_counts()
    expect (board_page(street.operator).review is not none) == street.is_review_due
  }
}

// Makes the call, and returns whether it was accepted. A refusal is fine, but a broken rule or a
// panic isn't.
fn attempt<T: Owned>(client: TestClient, call: ExportCall<T>) -> Bool {
  reply = client.post_call(call)
  expect reply.status() < 500
  is_accepted(reply)
}

fn Street.act(edit self, step: Step) {
  match step {
    :ask(who, liters, limit) => @ask(who, liters * 1_000, limit * 4_000)
    :withdraw(who) => @withdraw(who)
    :set_aside(who, reason) =>
      _ = attempt(@operator, Server.setting_aside.set_aside(@id_of(who), reason))
    :put_back(who) => _ = attempt(@operator, Server.setting_aside.put_back(@id_of(who)))
    :decline(who) => _ = attempt(@operator, Server.setting_aside.decline(@id_of(who)))
    :set_truck(capacity, price) => @set_truck(capacity * 1_500, price * 5_001)
    :review => @review()
    :look => @look()
    :confirm => @confirm()
    :look_and_confirm => {
      @look()
      @confirm()
    }
    :cancel => if @next_trip() is some(id) {
      @operator.send(Server.trips.cancel(seen_plan(@operator, id)))
      @passed_over.retain(it => it.0 != id)
    }
    :finish => if @next_trip() is some(id) { finish_today(@operator, id) }
  }
}

fn Street.next_trip(self) -> Text? { @operator.send(Server.schedule.upcoming()).first()?.id }

fn Street.id_of(self, who: Who) -> Text {
  @households[who].send(Server.requests.mine())?.id else ""
}

fn Street.ask(self, who: Who, liters: Int, limit: Int) {
  household = @households[who]
  if @id_of(who).is_empty() {
    _ = attempt(household, Server.requests.add(:yoff, details_for("x", liters, limit: limit)))
    return
  }

  was = request_of(household).standing
  change_request(household, liters: liters, limit: limit) catch e {
    expect e.kind is :invalid
    return
  }

  // One that's set aside only gets back in by itself if it won't hold up its neighbors.
  :set_aside(reason) | :asking_back(reason) = was else return
  preview = household.send(Server.standing.preview(:yoff, liters))
  may_rejoin = reason is :over_limit and preview is :waiting(load) and load.own_share <= limit
  expect request_of(household).standing == if may_rejoin { preview } else { :asking_back(reason) }
}

fn Street.withdraw(edit self, who: Who) {
  standing = @households[who].send(Server.requests.mine())?.standing
  was_waiting = standing is some(:waiting(_) | :too_large(_))
  if not attempt(@households[who], Server.requests.withdraw(@id_of(who))) { return }

  line = board_page(@operator)
  is_anyone_waiting = not line.loads.is_empty() or not line.unplaced.is_empty()
  if was_waiting and is_anyone_waiting { @is_review_due = true }
  if not is_anyone_waiting and line.set_aside.is_empty() { @is_review_due = false }
}

fn Street.set_truck(edit self, capacity: Int, price: Int) {
  if @operator.send(Server.schedule.upcoming()).any(trip => trip.liters > capacity) {
    expect set_truck(@operator, capacity, price) fails e and e.field == "capacity"
  } else {
    set_truck(@operator, capacity, price)
    (@capacity, @price) = (capacity, price)
  }
}

fn Street.review(edit self) {
  if board_page(@operator).review is some(seen) { finish_review(@operator, seen) }
  @is_review_due = false
}

fn Street.look(edit self) {
  line = board_page(@operator)
  @last_seen = if line.advice is :suggested(load, _) {
    some(load.quote)
  } else {
    line.loads.first()?.quote
  }
}

fn Street.confirm(edit self) {
  quote = copy @last_seen else return
  in_loads =
    board_page(@operator).loads.flat_map(load => load.quote.shares.map(it => it.request_id))
  if not attempt(@operator, Server.confirming.confirm(Seen.of(quote), march(2))) { return }

  expect not @is_review_due
  expect quote.shares.sum(it => it.liters) <= @capacity
  expect quote.shares.sum(it => it.share) == @price
  if not quote.is_suggestion { return }

  // Every trip is for the same day, so the newest is listed last.
  trip_id = @operator.send(Server.schedule.upcoming()).last()?.id else panic("it was booked")
  booked = quote.shares.map(it => it.request_id)
  for id in in_loads {
    if not booked.has(id) and booked.any(it => id < it) { @passed_over.push((trip_id, id)) }
  }
}

fn Street.check_counts(self) {
  line = board_page(@operator)
  in_loads = line.loads.flat_map(load => load.members.map(it => it.household))
  for listed in in_loads + line.unplaced + line.set_aside.map(it => it.household) {
    expect listed.times_passed_over == @passed_over.count(it => it.1 == listed.request_id)
  }

  for household in @households {
    request = household.send(Server.requests.mine()) else continue
    expect request.was_passed_over
      == (request.standing is not :confirmed(_) and @passed_over.any(it => it.1 == request.id))
  }
}

// The newcomer withdraws after each try, and that review is done at once.
fn Street.check_needs(edit self, newcomer: TestClient) {
  for household in copy @households {
    saved = stored_rows()
    request = household.send(Server.requests.mine()) else continue
    expect stored_rows() == saved
    expect (request.need is not none)
      == (request.standing is :waiting(load) and load.own_share > request.details.limit)

    (:waiting(before), some(:neighbor(liters, _))) = (request.standing, request.need) else continue
    ask(newcomer, "newcomer", liters, limit: 1)
    :waiting(after) = request_of(household).standing else panic("it's still in a load")
    expect after.portions.map(it => it.liters)
      == before.portions.map(it => it.liters) + [Int(liters)]
    expect after.own_share <= request.details.limit
    withdraw_request(newcomer)
    @review()
  }
}

// Every share that the operator will collect is one that its household sees and can afford.
fn Street.check_what_households_see(self) {
  stops = @operator.send(Server.schedule.upcoming())
    .flat_map(trip => @operator.send(Server.trips.sheet(trip.id)).stops)

  var confirmed_count = 0
  for household in @households {
    request = household.send(Server.requests.mine()) else continue
    :confirmed(booking) = request.standing else continue
    own_stops = stops.filter(stop => stop.household.request_id == request.id)
    expect own_stops.map(stop => stop.share) == [booking.load.own_share]
    expect booking.load.own_share <= request.details.limit
    confirmed_count += 1
  }

  expect confirmed_count == stops.size
}
