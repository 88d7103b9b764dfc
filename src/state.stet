// What the server saves, and the rules that it follows. Rows are held in memory, and each change is
// synced to a log on disk before the reply is sent.
import time
import server/members
import server/private_rows { Private }
import server/saved_state
import server/store
import ../share/neighborhoods { Neighborhood }
import ../share/reasons { Reason }
import ../share/units { Address, Francs, Liters, Phone }
import ./agreement
import ./filling { Load }
import ./roles { Role }
import ./rules

// A form shows the message that follows each `where`.
pub type UserName = Text
  where not it.is_blank() and it.char_count() <= 100, "Enter a name of up to 100 characters."

// `price` is for one whole trip, and `phone` is the number that households call.
pub data Truck { capacity: Liters, price: Francs, phone: Phone }

pub type Stage =
  | waiting
  | set_aside(Reason)
  | confirmed(trip_id: Text)
  | emptied(trip_id: Text)
  | asking_back(Reason)  // It's still set aside, and its household has sent it again.

// A household's request to have its tank emptied. What's secret about it is in other tables.
pub data Request {
  household_id: Text,
  neighborhood: Neighborhood,
  liters: Liters,
  asked_at: Moment,
  stage: Stage = :waiting,
  canceled_day: time.Date? = none,  // of the last trip that it was on and that was canceled
}

pub fn Request.trip_id(self) -> Text? {
  if @stage is :confirmed(id) | :emptied(id) { id } else { none }
}

// Why it's set aside, or none if it isn't.
pub fn Request.aside_reason(self) -> Reason? {
  if @stage is :set_aside(reason) | :asking_back(reason) { reason } else { none }
}

pub data RequestIndexes {
  household: store.Index<Text>,
  // A household's one unfinished request.
  open: store.Index<Text>,
  // The waiting requests, by the name of their neighborhood.
  line: store.Index<Text>,
  // Those that are set aside, in the same way.
  aside: store.Index<Text>,
  // Those of them that ask to come back.
  asking: store.Index<Text>,
}

pub RequestIndexes is store.Indexes<Text, Request> {
  fn add_keys(edit self, _id: Text, request: Request) {
    @household.add(request.household_id)
    if request.stage is not :emptied(_) { @open.add_unique(request.household_id) }
    if request.stage is :waiting { @line.add(request.neighborhood.name) }
    if request.aside_reason() is not none { @aside.add(request.neighborhood.name) }
    if request.stage is :asking_back(_) { @asking.add(request.neighborhood.name) }
  }
}

pub data Contact { address: Address, phone: Phone }

// A load that the operator has confirmed. `paid_ids` are the requests whose shares have been paid.
// If it was a suggestion, `passed_over_ids` are the older requests that it went without.
pub data Trip {
  neighborhood: Neighborhood,
  day: time.Date,
  load: Load,
  paid_ids: List<Text> = [],
  is_done: Bool = false,
  passed_over_ids: List<Text> = [],
}

pub data TripIndexes { is_done: store.Index<Bool>, passed_over: store.Index<Text> }

pub TripIndexes is store.Indexes<Text, Trip> {
  fn add_keys(edit self, _id: Text, trip: Trip) {
    claim every done: Bool {
      @is_done.has(done) == ((old @is_done).has(done) or done == trip.is_done)
    }

    claim every id: Text {
      @passed_over.has(id) == ((old @passed_over).has(id) or trip.passed_over_ids.has(id))
    }

    @is_done.add(trip.is_done)
    for request_id in trip.passed_over_ids { @passed_over.add(request_id) }
  }
}

// Withdrawals that the operator hasn't reviewed. `earlier_shares` is what each request's share was
// before the first of them.
pub data Review { withdrawn_ids: List<Text> = [], earlier_shares: Map<Text, Int> }

pub type State {
  pub names: store.Table<Text, UserName> = store.Table(),  // by account id
  pub truck: Truck? = none,                                // until the operator enters it

  // By id. An id sorts after all earlier ones, so the oldest request comes first.
  pub requests: store.Table<Text, Request, store.InMemory, RequestIndexes> = store.Table(),

  // These are by request id, and each row's owner is its household. main.stet says who reads them.
  pub limits: store.Table<Text, Private<Francs>> = store.Table(),
  pub contacts: store.Table<Text, Private<Contact>> = store.Table(),

  pub reviews: store.Table<Text, Review> = store.Table(),  // by the neighborhood's name
  pub trips: store.Table<Text, Trip, store.InMemory, TripIndexes> = store.Table(),  // by id
}

pub State is store.Tables

pub fn State.waiting_count(self, neighborhood_name: Str) -> Int {
  @requests.count_by(it => it.line, neighborhood_name)
}

// Whether anyone there is waiting, or is set aside and so may come back.
pub fn State.has_anyone_left(self, neighborhood_name: Str) -> Bool {
  // The rules on reviews call this too, so it has to miss nobody.
  claim every id: Text {
    if @requests.row(id) is some(request) and request.neighborhood.name == neighborhood_name {
      result or request.trip_id() is not none
    }
  }

  @waiting_count(neighborhood_name) > 0 or @requests.count_by(it => it.aside, neighborhood_name) > 0
}

// This is counted from the trips, so canceling one takes its part back.
pub fn State.times_passed_over(self, request_id: Str) -> Int {
  @trips.count_by(it => it.passed_over, request_id)
}

// The trips that have been confirmed, and aren't done.
pub fn State.upcoming_trips(self) -> List<Trip> {
  @trips.all_with_key(it => it.is_done, false).values()
}

// Moves every request in a load to a new stage.
pub fn State.set_stages(edit self, load: Load, stage: Stage) {
  require every part in load.parts { @requests.has(part.tank.request_id) }

  for done, part in load.parts {
    // These tell the rules' proofs that no request comes or goes, and which ones have moved.
    invariant every id: Text {
      (@requests.row(id) is none) == ((old @requests).row(id) is none)
    }

    invariant every id: Text {
      @requests.row(id) == (old @requests).row(id) or load.parts.any(it => it.tank.request_id == id)
    }

    invariant every id: Text {
      if (old @requests).row(id) is some(was) {
        @requests.row(id) == was or @requests.row(id) == Request { ..was, stage }
      }
    }

    invariant every i in 0..done { @requests.row(load.parts[i].tank.request_id)?.stage == stage }

    _ = @requests.update(part.tank.request_id, request => { request.stage = stage })
  }
}

pub const database = saved_state.Database<State>.new()

// Users sign in with an email address that they've shown is theirs. Their session is in a cookie.
pub const store_options: saved_state.Options = saved_state.Options {
  members: members.Options {
    token_transport: :cookie,
    names: :confirmed_emails,
    // So that an admin who leaves can be removed by another.
    top_role: Role.admin.rank(),
  },
}

pub State is saved_state.Stored {
  keeps_members = true
  keeps_jobs = true
  staff_role = Role.operator.rank()  // The lowest rank for an export that takes `Staff`.

  // This runs after every change, and nothing is saved if a rule is broken.
  fn rules(before: State, after: State, edit tx: saved_state.Tx) {
    // A new table won't compile until it's listed here, so give it its rules then.
    State { names: _, truck: _, requests: _, limits: _, contacts: _, reviews: _, trips: _ } = after

    keep_rules_of_names_and_truck(before, after, edit tx)
    keep_rules_of_requests(before, after, edit tx)
    keep_rules_of_secrets(before, after, edit tx)
    keep_rules_of_confirming(before, after, edit tx)
    keep_rules_of_reviews(before, after, edit tx)
    keep_rules_after_confirming(before, after, edit tx)

    // No mutation makes the rows disagree, or leaves a trip that the truck can't take.
    if not tx.skips_proof {
      proved require if agreement.is_valid(before) { agreement.is_valid(after) }
      proved require if rules.trips_fit_the_truck(before) { rules.trips_fit_the_truck(after) }
    }
  }

  // This runs after `rules`, and on all the rows when a new release starts.
  fn invariants(before: State, after: State, edit checks: saved_state.Checks) {
    checks.guard_rule(
      "each request has its own limit and address, and there are no others",
      agreement.check_secrets(before, after),
    )

    checks.guard_rule(
      "a booked request is in its trip's load",
      agreement.check_requests(before, after),
    )

    checks.guard_rule("a trip's requests are booked on it", agreement.check_trips(before, after))

    checks.guard_rule(
      "a trip has each request once, and shares its price by volume",
      agreement.check_shares(before, after),
    )

    // Those checks miss nothing. The second line says so, and its proof needs the first.
    proved require if agreement.is_valid(before) and checks.have_passed() {
      every id: Text {
        if after.requests.row(id) is none { after.limits.row(id) is none }
      }
    }

    proved require if agreement.is_valid(before) and checks.have_passed() {
      agreement.is_valid(after)
    }
  }
}

// ## The rules, in groups
// `stet prove` shows that no mutation breaks one that's followed by `proved require`. The longer
// conditions are in rules.stet, in the same groups.

fn keep_rules_of_names_and_truck(before: State, after: State, edit tx: saved_state.Tx) {
  is_operator = tx.role >= Role.operator.rank()

  only_own_name = after.names.all_changes(before.names, (id, _, _) => id == tx.user_id)
  tx.guard_rule("only an operator can set someone else's name", only_own_name or is_operator)

  only_operators_set_the_truck =
    tx.keeps_rule("only an operator sets the truck", after.truck == before.truck or is_operator)
  proved require only_operators_set_the_truck
}

fn keep_rules_of_requests(before: State, after: State, edit tx: saved_state.Tx) {
  is_operator = tx.role >= Role.operator.rank()

  requests_are_own = tx.keeps_rule(
    "only its household makes, changes or withdraws a request",
    rules.requests_are_own(before, after, tx.user_id),
  )
  proved require requests_are_own

  only_households_ask = tx.keeps_rule(
    "an operator's account doesn't get a new request",
    rules.only_households_ask(before, after, tx.members),
  )
  proved require only_households_ask

  places_are_fixed = tx.keeps_rule(
    "a request keeps its household, neighborhood and date",
    rules.places_are_fixed(before, after),
  )
  proved require places_are_fixed

  // A proof doesn't know that `tx.new_id()` sorts after the earlier ids.
  tx.guard_rule(
    "a new request goes to the back of the line",
    rules.newcomers_go_last(before, after),
  )

  households_only_rejoin = tx.keeps_rule(
    "only an operator takes a request out of the line",
    is_operator or rules.only_rejoins(before, after, tx.user_id),
  )
  proved require households_only_rejoin

  returns_are_allowed = tx.keeps_rule(
    "only an operator puts a request back, unless it was over its limit and no longer is",
    rules.returns_are_allowed(before, after, is_operator),
  )
  proved require returns_are_allowed

  disabled_stay_out = tx.keeps_rule(
    "a disabled account isn't put in line or on a trip",
    rules.disabled_stay_out(before, after, tx.members, tx.user_id),
  )
  proved require disabled_stay_out
}

fn keep_rules_of_secrets(before: State, after: State, edit tx: saved_state.Tx) {
  secrets_are_own = tx.keeps_rule(
    "only its household changes a limit or an address",
    rules.rows_are_own(before.limits, after.limits, tx.user_id)
      and rules.rows_are_own(before.contacts, after.contacts, tx.user_id),
  )
  proved require secrets_are_own

  secrets_go_too = tx.keeps_rule(
    "a limit and an address go with their request",
    rules.secrets_go_too(before, after),
  )
  proved require secrets_go_too

  new_phones_have_7_to_15_digits = tx.keeps_rule(
    "a phone number is saved with 7 to 15 digits",
    rules.new_phones_have_7_to_15_digits(before, after),
  )
  proved require new_phones_have_7_to_15_digits
}

fn keep_rules_of_confirming(before: State, after: State, edit tx: saved_state.Tx) {
  is_operator = tx.role >= Role.operator.rank()

  only_operators_change_trips = tx.keeps_rule(
    "only an operator changes a trip",
    after.trips.all_changes(before.trips, (_, _, _) => is_operator),
  )
  proved require only_operators_change_trips

  shares_are_within_limits = tx.keeps_rule(
    "no confirmed share is over its household's limit",
    rules.shares_are_within_limits(before, after),
  )
  proved require shares_are_within_limits

  trips_match_the_truck = tx.keeps_rule(
    "a trip has the truck's capacity and price",
    rules.trips_match_the_truck(before, after),
  )
  proved require trips_match_the_truck

  trips_take_waiting_neighbors = tx.keeps_rule(
    "a trip takes waiting requests from one neighborhood",
    rules.trips_take_waiting_neighbors(before, after),
  )
  proved require trips_take_waiting_neighbors

  trips_come_from_the_line = tx.keeps_rule(
    "a trip is one of the loads that its line makes, or its suggestion",
    rules.trips_come_from_the_line(before, after),
  )
  proved require trips_come_from_the_line
}

fn keep_rules_of_reviews(before: State, after: State, edit tx: saved_state.Tx) {
  is_operator = tx.role >= Role.operator.rank()

  withdrawals_are_reviewed = tx.keeps_rule(
    "after a withdrawal, an operator reviews the shares before confirming",
    rules.withdrawals_call_for_review(before, after)
      and rules.only_operators_review(before, after, is_operator)
      and rules.trips_wait_for_review(before, after),
  )
  proved require withdrawals_are_reviewed

  reviews_end_when_nobody_is_left = tx.keeps_rule(
    "a withdrawal that leaves nobody waiting or set aside leaves no review",
    rules.reviews_end_when_nobody_is_left(before, after),
  )
  proved require reviews_end_when_nobody_is_left
}

fn keep_rules_after_confirming(before: State, after: State, edit tx: saved_state.Tx) {
  loads_are_fixed =
    tx.keeps_rule("a confirmed share never changes", rules.loads_are_fixed(before, after))
  proved require loads_are_fixed

  only_unused_trips_go = tx.keeps_rule(
    "a trip that's done or paid for isn't canceled",
    rules.only_unused_trips_go(before, after),
  )
  proved require only_unused_trips_go

  passing_over_is_fixed = tx.keeps_rule(
    "a trip keeps its list of those that it passed over",
    rules.passing_over_is_fixed(before, after),
  )
  proved require passing_over_is_fixed

  confirmed_requests_are_fixed = tx.keeps_rule(
    "a confirmed request and its limit stay as they are",
    rules.confirmed_requests_are_fixed(before, after)
      and rules.confirmed_limits_are_fixed(before, after),
  )
  proved require confirmed_requests_are_fixed

  truck_keeps_room = tx.keeps_rule(
    "the truck isn't made too small for a confirmed trip",
    rules.truck_keeps_room(before, after),
  )
  proved require truck_keeps_room
}
