// Which load the server suggests when none can go, and what confirming it does.
import calls { Seen }
import server/scenarios { anonymous, kill, start }
import ./confirming
import ./main { play }
import ./schedule
import ./trips
import ./helpers/accounts { disable_and_enable, invited, signed_in }
import ./helpers/households {
  ask, asking, booked_day, change_request, confirmed_share, request_of, withdraw_request,
}
import ./helpers/operating {
  board_page, confirm_first, confirm_quote, finish_review, finish_today, first_quote, march,
  operator_with_truck, put_household_back, seen_plan, set_household_aside, set_truck,
}
import ./helpers/racing { is_accepted, race }
import ./helpers/suggesting {
  advice, awa_and_coumba, confirm_suggestion, counts, shares_in, suggested_quote, the_three,
}

test "when no load can go, a group that can is suggested, and the loads stay as they are"
    with scenarios {
  play(() => {
    (operator, _) = (operator_with_truck(), the_three())
    expect advice(operator) == awa_and_coumba
    expect board_page(operator).loads.map(shares_in) == ["Awa 15000, Binta 15000", "Coumba 30000"]
  })
}

test "a suggestion takes as many of the oldest as it can" with scenarios {
  play(() => {
    operator = operator_with_truck()
    _ = (asking("Awa", 3_000, limit: 12_000), asking("Binta", 4_000, limit: 10_000))
    _ = asking("Coumba", 5_000, limit: 19_000)
    for name in ["Dame", "Fatou"] { _ = asking(name, 2_000, limit: 6_000) }

    expect advice(operator) == "Awa 9000, Coumba 15000, Dame 6000, passing over [Binta]"
  })
}

test "there's no suggestion if no group works, or if a load is ready" with scenarios {
  play(() => {
    (operator, (_, _, coumba)) = (operator_with_truck(), the_three())
    change_request(coumba, limit: 17_368)
    expect advice(operator) == "no group"
    change_request(coumba, limit: 17_369)
    expect advice(operator) == awa_and_coumba
    change_request(coumba, limit: 30_000)
    expect advice(operator) == "not stuck"
  })
}

test "one household isn't a group, and a neighborhood with no loads isn't stuck" with scenarios {
  play(() => {
    operator = operator_with_truck()
    expect advice(operator) == "not stuck"
    _ = (asking("Awa", 4_000, limit: 30_000), asking("Binta", 4_000, limit: 10_000))
    expect advice(operator) == "no group"
    set_truck(operator, 3_999, 30_000)
    expect advice(operator) == "not stuck"
  })
}

test "a review holds the suggestion back until it's done" with scenarios {
  play(() => {
    (operator, _, dame) = (operator_with_truck(), the_three(), asking("Dame", 6_000, limit: 1))
    expect advice(operator) == awa_and_coumba
    seen = suggested_quote(operator)
    withdraw_request(dame)
    expect advice(operator) == "not stuck"
      and confirm_quote(operator, seen) fails e
      and e.kind is :invalid
    finish_review(operator, board_page(operator).review)
    expect advice(operator) == awa_and_coumba
    _ = confirm_quote(operator, seen)
  })
}

test "a disabled account is no candidate until it's put back" with scenarios {
  play(() => {
    (operator, _) = (operator_with_truck(), the_three())
    disable_and_enable(operator, "Coumba")
    coumba = signed_in("Coumba")
    change_request(coumba)
    expect request_of(coumba).standing is :asking_back(:account_disabled)
    expect advice(operator) == "no group"
    put_household_back(operator, coumba)
    expect advice(operator) == awa_and_coumba
  })
}

test "a request that's aside, too large or elsewhere wouldn't be passed over" with scenarios {
  play(() => {
    _ = (asking("Omar", 10_001), asking("Penda", 4_000, limit: 1, neighborhood: :ngor))
    (operator, cheikh, _) = (operator_with_truck(), asking("Cheikh", 500), the_three())
    set_household_aside(operator, cheikh, :unreachable)
    expect advice(operator) == awa_and_coumba
  })
}

// ## Confirming

test "a suggestion becomes an ordinary trip, and needs no review" with scenarios {
  play(() => {
    (operator, (awa, binta, coumba)) = (operator_with_truck(), the_three())
    expect request_of(awa).standing is :waiting(load) and load.own_share == 15_000
    _ = confirm_suggestion(operator)
    expect confirmed_share(awa) == 12_631 and confirmed_share(coumba) == 17_369
    expect booked_day(awa) == march(5) and not request_of(awa).was_passed_over

    line = board_page(operator)
    expect line.loads.map(shares_in) == ["Binta 30000"] and line.review is none
    expect counts(operator) == "Binta 1" and request_of(binta).was_passed_over
  })
}

test "a count survives changes, setting aside and a restart, but not its trip's canceling"
    with scenarios {
  play(() => {
    (operator, (_, binta, _)) = (operator_with_truck(), the_three())
    finish_today(operator, confirm_suggestion(operator))
    for name in ["Dame", "Fatou"] { _ = asking(name, 5_000, limit: 15_000) }

    dame_and_fatou = "Dame 15000, Fatou 15000, passing over [Binta]"
    expect advice(operator) == dame_and_fatou
    second = confirm_suggestion(operator)
    change_request(binta, liters: 4_100)
    set_household_aside(operator, binta, :unreachable)
    expect counts(operator) == "Binta 2" and request_of(binta).was_passed_over
    put_household_back(operator, binta)
    kill()
    start([])
    expect counts(operator) == "Binta 2"

    operator.send(Server.trips.cancel(seen_plan(operator, second)))
    expect counts(operator) == "Binta 1, Dame 0, Fatou 0" and advice(operator) == dame_and_fatou
    withdraw_request(binta)
    ask(binta, "Binta", 4_000, limit: 10_000)
    expect counts(operator) == "Dame 0, Fatou 0, Binta 0" and not request_of(binta).was_passed_over
  })
}

test "a count only shows while its request is unconfirmed" with scenarios {
  play(() => {
    (operator, (_, binta, _)) = (operator_with_truck(), the_three())
    suggested = confirm_suggestion(operator)
    change_request(binta, limit: 30_000)
    own = confirm_first(operator)
    expect not request_of(binta).was_passed_over
    expect operator.send(Server.trips.sheet(own)).stops[0].household.times_passed_over == 0

    operator.send(Server.trips.cancel(seen_plan(operator, own)))
    expect counts(operator) == "Binta 1" and request_of(binta).was_passed_over
    operator.send(Server.trips.cancel(seen_plan(operator, suggested)))
    expect counts(operator) == "Awa 0, Binta 0, Coumba 0" and not request_of(binta).was_passed_over
  })
}

test "nobody newer than the whole trip is passed over, and those left make their own loads"
    with scenarios {
  play(() => {
    operator = operator_with_truck()
    _ = (asking("Awa", 3_000, limit: 12_000), asking("Binta", 4_000, limit: 12_000))
    _ = (asking("Coumba", 5_000, limit: 19_000), asking("Dame", 6_000, limit: 18_000))
    expect advice(operator) == "Awa 11250, Coumba 18750, passing over [Binta]"
    _ = confirm_suggestion(operator)
    expect counts(operator) == "Binta 1, Dame 0" and advice(operator) == "not stuck"
    expect first_quote(operator).shares.map(it => it.share) == [12_000, 18_000]
    _ = confirm_first(operator)
  })
}

test "the thirteenth candidate is left out, and those who aren't candidates are passed over too"
    with scenarios {
  set_time_limit(2m)
  play(() => {
    operator = operator_with_truck()
    large = List.filled_by(11, number => asking("house{number}", 9_500, limit: 28_500))
    _ = the_three()
    expect advice(operator) == "no group"
    change_request(large[0], limit: 28_499)
    _ = confirm_suggestion(operator)
    expect confirmed_share(signed_in("Awa")) == 12_631
    expect counts(operator)
      == List.filled_by(11, number => "house{number} 1, ").join("") + "Binta 1"
  })
}

test "a suggestion is only confirmed while it's still the suggestion" with scenarios {
  play(() => {
    (operator, (awa, binta, coumba)) = (operator_with_truck(), the_three())
    seen = suggested_quote(operator)
    match each("a load is ready", "a better group", "a lower limit", "price", "an ordinary load") {
      "a load is ready" => change_request(coumba, limit: 30_000)
      "a better group" => _ = asking("Dame", 500, limit: 1_500)
      "a lower limit" => change_request(awa, limit: 12_630)
      "price" => set_truck(operator, 10_000, 29_999)
      else => set_household_aside(operator, binta, :over_limit)
    }

    expect confirm_quote(operator, seen) fails e and e.code == "changed_elsewhere"
  })
}

test "an ordinary load that has become the suggestion doesn't pass anyone over unseen"
    with scenarios {
  play(() => {
    (operator, (_, binta, _)) = (operator_with_truck(), the_three())
    set_household_aside(operator, binta, :over_limit)
    seen = first_quote(operator)
    put_household_back(operator, binta)
    expect seen.shares == suggested_quote(operator).shares
    expect confirm_quote(operator, seen) fails e and e.code == "changed_elsewhere"
  })
}

test "a suggestion's day is checked, and no household reads or confirms it" with scenarios {
  play(() => {
    (operator, (awa, _, _)) = (operator_with_truck(), the_three())
    seen = suggested_quote(operator)
    expect confirm_quote(operator, seen, day: march(1).plus_days(each(-1, 91)) else never) fails e
      and e.field == "day"
    expect board_page(awa) fails e and e.kind is :forbidden
    expect confirm_quote(awa, seen) fails e and e.kind is :forbidden
    expect confirm_quote(anonymous(), seen) fails e and e.kind is :signed_out
  })
}

test "two operators who confirm a suggestion at once make one trip" with scenarios {
  play(() => {
    (operator, (other, _), _) = (operator_with_truck(), invited("moussa", :operator), the_three())
    call = Server.confirming.confirm(Seen.of(suggested_quote(operator)), march(5))
    expect race([operator.new_call(call), other.new_call(call)]).count(is_accepted) == 1
    expect operator.send(Server.schedule.upcoming()).size == 1 and counts(operator) == "Binta 1"
  })
}

test "a suggestion passes over once, even if the server crashes or its disk fails" with scenarios {
  play(() => {
    (operator, (awa, binta, _)) = (operator_with_truck(), the_three())
    call = Server.confirming.confirm(Seen.of(suggested_quote(operator)), march(5))
    same_call = operator.with_header("idempotency-key", "first")
    _ = simulate(() => same_call.post_call(call))
    expect (confirmed_share(awa) is not none) == request_of(binta).was_passed_over
    _ = same_call.send(call)
    expect counts(operator) == "Binta 1"
  })
}
