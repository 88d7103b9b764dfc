import calls { Edit, Seen }
import server/access_test { Customer }
import server/request_search
import server/scenarios { TestClient, anonymous, checkpoint, served_routes }
import server/two_worlds
import ./confirming { Quote }
import ./main { play }
import ./people
import ./requests { Details }
import ./reset
import ./setting_aside
import ./standing
import ./trips
import ./truck { Terms }
import ./helpers/accounts { id_of, invited, joined, mailed_code, signed_in }
import ./helpers/households {
  ask, asking, change_request, details_for, request_of, withdraw_request,
}
import ./helpers/operating {
  board_page, confirm_first, finish_review, finish_today, first_quote, march, operator_with_truck,
  seen_plan,
}

// This fails if a user can see or change what's another's, or use what's only for staff. It finds
// each export by itself.
test "each route keeps users apart" with scenarios {
  set_time_limit(5m)
  access_test.run(play_with_truck, set_up_users, [
    :shared("/_calls/account/join"),
    :shared("/_calls/reset/*"),
    :shared_reply("/_calls/standing/preview"),
  ])
}

test "no sequence of requests breaks a rule or panics" (seed: request_search.Seed) with scenarios {
  set_time_limit(5m)

  // The search can't read the mail that has a reset code. The tests below do call that route.
  request_search.run(play_with_truck, seed, set_up_users, except: [
    "POST /_calls/reset/set_password",
  ])
}

// The access test lets a `:shared` route send anything. This one plays a scene twice, changing only
// a secret, and fails if any route then sends an outsider something different.
test "only staff can tell what a member's email address is" with scenarios {
  set_time_limit(5m)
  two_worlds.run(play, worlds => {
    (admin, (bo, _)) = (signed_in("admin"), invited("bo"))
    _ = worlds.secretly_either(
      owner: admin,
      outsiders: [bo, anonymous()],
      () => admin.post_call(Server.people.invite("Ann", "ann@example.com", :household)),
      () => admin.post_call(Server.people.invite("Ann", "amy@example.com", :household)),
    )

    try_unguessable_calls(bo)
  })
}

// Bo shares a load with Awa, and has been on a trip with her. In one world she can afford her share
// of the new load, and in the other she can't.
test "nothing that a neighbor reads or does tells them a limit, or whether it's enough"
    with scenarios {
  set_time_limit(5m)
  two_worlds.run(play, worlds => {
    (operator, awa, bo) = (operator_with_truck(), asking("awa", 6_000), asking("bo", 2_000))
    finish_today(operator, confirm_first(operator))
    ask(bo, "bo", 2_000)
    _ = worlds.secretly_either(
      owner: awa,
      outsiders: [copy bo, anonymous()],
      () => awa.post_call(Server.requests.add(:yoff, details_for("awa", 6_000, limit: 22_500))),
      () => awa.post_call(Server.requests.add(:yoff, details_for("awa", 6_000, limit: 22_499))),
    )

    try_unguessable_calls(bo)
    change_request(bo, liters: 1_999)
    change_request(bo, liters: 2_000)
    expect bo.send(Server.confirming.confirm(Seen.of(first_quote(operator)), march(2))) fails _
  })
}

// Bo needs a neighbor of 1,300 liters. In one world that would do for Awa too, and in the other she
// needs a larger one, or none would do.
test "the neighbor that a household needs tells it nothing of another's limit" with scenarios {
  set_time_limit(5m)
  low_limit = each(12_500, 11_999)
  two_worlds.run(play, worlds => {
    (_, awa, bo) = (operator_with_truck(), joined("awa"), asking("bo", 4_000, limit: 13_000))
    _ = worlds.secretly_either(
      owner: awa,
      outsiders: [copy bo],
      () => awa.post_call(Server.requests.add(:yoff, details_for("awa", 4_000))),
      () => awa.post_call(Server.requests.add(:yoff, details_for("awa", 4_000, limit: low_limit))),
    )

    expect request_of(bo).need == :neighbor(1_300, 2_000)
    try_unguessable_calls(bo)
    change_request(bo, limit: 15_000)
    expect request_of(bo).need is none
  })
}

// In one world Awa and Coumba are suggested, passing over Binta, and in the other no group works.
test "nothing that a household reads or does tells it whether there's a suggestion" with scenarios {
  set_time_limit(5m)
  two_worlds.run(play, worlds => {
    operator = operator_with_truck()
    (awa, binta) = (asking("awa", 4_000, limit: 13_000), asking("binta", 4_000, limit: 10_000))
    coumba = joined("coumba")
    _ = worlds.secretly_either(
      owner: coumba,
      outsiders: [copy awa, copy binta],
      () => coumba.post_call(
        Server.requests.add(:yoff, details_for("coumba", 5_500, limit: 17_369))
      ),
      () => coumba.post_call(
        Server.requests.add(:yoff, details_for("coumba", 5_500, limit: 17_368))
      ),
    )

    try_unguessable_calls(awa)
    guess = Quote { ..first_quote(operator), is_suggestion: true }
    _ = awa.post_call(Server.confirming.confirm(Seen.of(guess), march(2)))
    change_request(awa, limit: 12_631)
    withdraw_request(binta)
  })
}

test "nothing that a neighbor reads or does tells them an address or a phone number"
    with scenarios {
  set_time_limit(5m)
  two_worlds.run(play, worlds => {
    (operator, awa, bo) = (operator_with_truck(), joined("awa"), asking("bo", 2_000))
    details = details_for("awa", 6_000)
    elsewhere = Details { ..details, address: "Rue 12, by the well", phone: "78 222 33 44" }
    _ = worlds.secretly_either(
      owner: awa,
      outsiders: [copy bo, anonymous()],
      () => awa.post_call(Server.requests.add(:yoff, details)),
      () => awa.post_call(Server.requests.add(:yoff, elsewhere)),
    )

    // Bo looks at each stage of a trip that he shares with her.
    try_unguessable_calls(bo)
    change_request(bo, liters: 1_999)
    trip_id = confirm_first(operator)
    _ = request_of(bo)
    finish_today(operator, trip_id)
    ask(bo, "bo", 2_000)
  })
}

test "an operator can't tell apart two limits that both cover the share" with scenarios {
  set_time_limit(5m)
  two_worlds.run(play, worlds => {
    (operator, awa) = (operator_with_truck(), joined("awa"))
    _ = worlds.secretly_either(
      owner: awa,
      outsiders: [copy operator],
      () => awa.post_call(Server.requests.add(:yoff, details_for("awa", 6_000, limit: 41_000))),
      () => awa.post_call(Server.requests.add(:yoff, details_for("awa", 6_000, limit: 52_000))),
    )

    try_unguessable_calls(operator)
    id = first_quote(operator).shares[0].request_id
    guess = details_for("awa", 6_000, limit: 41_000)
    _ = operator.post_call(Server.requests.change(id, Edit.of(guess, guess)))
    _ = operator.post_call(Server.requests.withdraw(id))
    _ = operator.post_call(Server.setting_aside.set_aside(id, :over_limit))
    finish_today(operator, confirm_first(operator))
  })
}

// `two_worlds` can't make up arguments for these.
fn try_unguessable_calls(outsider: TestClient) {
  quote = Quote { neighborhood: :yoff, capacity: 10_000, shares: [] }
  _ = outsider.post_call(Server.standing.preview(:yoff, 3_000))
  _ = outsider.post_call(Server.confirming.confirm(Seen.of(quote), march(2)))
  _ = outsider.post_call(Server.setting_aside.set_aside("no such request", :unreachable))

  // This needs the code from a mail. Resetting a password ends its sessions, so it's a spare's.
  _ = joined("spare")
  since = checkpoint()
  outsider.send(Server.reset.send_link("spare@example.com"))
  outsider.send(Server.reset.set_password(mailed_code("spare", since), "another-password"))
}

// List what a lower role may use after `except`, so that a route that's added later is refused too.
const only_for_admins = """
  /_calls/people/* except /_calls/people/list /_calls/people/invite /_calls/people/withdraw
  /_calls/people/set_disabled
  """

// The routes that don't turn this client away, whatever it sends.
fn routes_open_to(client: TestClient) -> List<Text> {
  names = served_routes().filter_map(((_, path)) => Text(try path.strip_prefix("/_calls/")))
  exports = names.filter(name => name.has('/'))
  exports.filter(name => client.post("/_calls/{name}", "\{}").status() is not 401 | 403).sorted()
}

const open_to_visitors: List<Text> = [
  "account/join", "account/sign_in", "reset/send_link", "reset/set_password",
]

test "a visitor can only join, sign in or reset a password" with scenarios {
  play(() => { expect routes_open_to(anonymous()) == open_to_visitors })
}

// Give a route a proof in secrecy.stet before you add it here.
const proved_to_keep_secrets: List<Text> = [
  "account/me", "history/last_request", "history/mine", "requests/add", "requests/change",
  "requests/mine", "requests/withdraw", "standing/preview",
]

test "beyond its password, a household can only call what's proved to keep secrets" with scenarios {
  play(() => {
    expected = open_to_visitors + ["account/change_password"] + proved_to_keep_secrets
    expect routes_open_to(joined("awa")) == expected.sorted()
  })
}

fn play_with_truck(scene: fn()) {
  play(() => {
    _ = operator_with_truck()
    scene()
  })
}

// This is called for each of two users, on one server. If the test can't make an export work, it
// prints a line to add here, and a release waits for that.
fn set_up_users(name: Str) -> Customer {
  (user, signed_out, admin) = (joined(name), joined("old-{name}"), signed_in("admin"))
  expect signed_out.post("/_calls/sign_out", "").status() == 204
  ((clerk, _), (leaver, leaver_id)) =
    (invited("clerk-{name}", :operator), invited("left-{name}", :operator))

  change_accounts(admin, name)

  // They have one request that's been emptied, and another that's waiting.
  go_on_a_trip(admin, user, name)
  ask_and_give_up(admin, user, name)
  ask(user, name, 2_000, neighborhood: if name == access_test.names[0] { :ngor } else { :ouakam })

  // This leaves a trip that can still be moved or canceled.
  _ = asking("booked-{name}", 1_000)
  _ = confirm_first(admin)
  change_phone(admin, name)
  Customer {
    people: [user],
    staff: [copy admin, copy clerk],  // They may see every user's data.
    staff_only: [
      "/_calls/people/*", "/_calls/truck/*", "/_calls/board/*", "/_calls/confirming/*",
      "/_calls/reviews/*", "/_calls/schedule/*", "/_calls/trips/*", "/_calls/setting_aside/*",
    ],
    refused: [(signed_out, "/_calls/account/me"), (clerk, only_for_admins)],
    leavers: [(leaver, admin.new_call(Server.people.set_disabled(leaver_id, true)))],
  }
}

// The generated tests copy the set-up's calls, so the helpers below make each that's hard to guess.
fn change_accounts(admin: TestClient, name: Str) {
  for guest in ["gone-{name}", "guest-{name}"] {
    admin.send(Server.people.invite(guest, "{guest}@example.com", :household))
  }

  admin.send(Server.people.withdraw(id_of(admin, "gone-{name}")))
  admin.send(Server.people.set_role(id_of(admin, "guest-{name}"), :operator))
}

fn go_on_a_trip(admin: TestClient, user: TestClient, name: Str) {
  ask(user, name, 2_000)
  trip_id = confirm_first(admin)
  admin.send(Server.trips.set_paid(request_of(user).id, trip_id, true))
  finish_today(admin, trip_id)
}

fn ask_and_give_up(admin: TestClient, user: TestClient, name: Str) {
  ask(user, name, 2_000)
  change_request(user, liters: 2_500)
  id = request_of(user).id
  admin.send(Server.setting_aside.set_aside(id, :unreachable))
  change_request(user)
  admin.send(Server.setting_aside.decline(id))
  admin.send(Server.setting_aside.put_back(id))

  withdraw_request(asking("next-{name}", 1_000))
  finish_review(admin, board_page(admin).review)
  admin.send(Server.trips.cancel(seen_plan(admin, confirm_first(admin))))
  withdraw_request(user)
}

// A new price would change both users' shares, which the access test would take for a leak.
fn change_phone(admin: TestClient, name: Str) {
  saved = admin.send(Server.truck.current())
  terms = Terms { capacity: 10_000, price: 30_000, phone: "77 000 00 0{name.size}" }
  _ = admin.send(Server.truck.save(Edit.of(saved, some(terms))))
}
