import test_tabs
import server/scenarios { becomes_true, wait }
import ./main { play }
import ./requests
import ./helpers/households {
  asking, change_request, confirmed_share, request_of, withdraw_request,
}
import ./helpers/operating {
  confirm_first, confirm_quote, first_quote, march, operator_with_truck, set_truck,
}
import ./helpers/racing { is_accepted, race }
import ./helpers/sample_state { disable_binta, two_waiting }
import ./helpers/screens { shown }

test "a load is confirmed when a share equals its limit, and not when it's a franc over"
    with scenarios {
  play(() => {
    operator = operator_with_truck()
    (awa, binta) = (asking("awa", 6_000), asking("binta", 2_000, limit: 7_499))
    expect confirm_first(operator) fails e and e.message.contains("can't afford its share")
    expect confirmed_share(awa) is none

    change_request(binta, limit: 7_500)
    _ = confirm_first(operator)
    expect confirmed_share(awa) == 22_500 and confirmed_share(binta) == 7_500
  })
}

test "a load isn't confirmed if it has changed since the operator saw it" with scenarios {
  play(() => {
    operator = operator_with_truck()
    (awa, binta) = (asking("awa", 6_000), asking("binta", 2_000))
    seen = first_quote(operator)
    match each("withdraws", "joins", "volume", "price", "capacity") {
      "withdraws" => withdraw_request(binta)
      "joins" => _ = asking("coumba", 1_000)
      "volume" => change_request(binta, liters: 2_001)
      "price" => set_truck(operator, 10_000, 29_000)
      else => set_truck(operator, 9_000, 30_000)
    }

    expect confirm_quote(operator, seen) fails e
      and e.message.contains("has changed since you saw it")
    expect confirmed_share(awa) is none
  })
}

test "a limit that's lowered after the operator looked still counts" with scenarios {
  play(() => {
    (operator, awa) = (operator_with_truck(), asking("awa", 6_000))
    seen = first_quote(operator)
    change_request(awa, limit: 29_999)
    expect confirm_quote(operator, seen) fails e and e.message.contains("can't afford")
  })
}

test "nobody confirms shares of their own making, and a household confirms nothing" with scenarios {
  play(() => {
    (operator, awa, _) = (operator_with_truck(), asking("awa", 6_000), asking("binta", 2_000))
    var quote = first_quote(operator)
    expect confirm_quote(awa, quote) fails e and e.kind is :forbidden
    quote.shares[0].share -= 1_000
    quote.shares[1].share += 1_000
    expect confirm_quote(operator, quote) fails e and e.kind is :invalid
    expect confirm_quote(operator, Quote { ..quote, shares: [] }) fails e and e.kind is :invalid
  })
}

test "a disabled account that an earlier release left in line isn't booked" {
  var db = two_waiting()
  tx = disable_binta(edit db)
  expect check_nobody_is_disabled(db, tx, lines.loads_in(db, :yoff)[0]) fails e
    and e.message.contains("has a disabled account")
}

test "a trip's day is from today to 90 days ahead" with scenarios {
  play(() => {
    (operator, _) = (operator_with_truck(), asking("awa", 6_000))
    wait(24h)
    quote = first_quote(operator)
    expect confirm_quote(operator, quote, day: march(1)) fails e
      and e.message == "That day has already passed."
    expect confirm_quote(operator, quote, day: march(2).plus_days(91) else never) fails e
      and e.field == "day"
    _ = confirm_quote(operator, quote, day: march(2).plus_days(each(0, 90)) else never)
  })
}

test "nothing that happens later changes a confirmed share" with scenarios {
  play(() => {
    (operator, awa, binta) = (operator_with_truck(), asking("awa", 6_000), asking("binta", 2_000))
    _ = confirm_first(operator)
    expect withdraw_request(binta) fails e and e.message.contains("call the operator")
    expect change_request(binta, limit: 1) fails e and e.message.contains("call the operator")
    set_truck(operator, 8_000, 90_000)
    coumba = asking("coumba", 1_000)
    expect confirmed_share(awa) == 22_500 and confirmed_share(coumba) is none
  })
}

test "of two confirmations and a withdrawal at the same moment, exactly one succeeds"
    with scenarios {
  play(() => {
    (operator, awa, binta) = (operator_with_truck(), asking("awa", 6_000), asking("binta", 2_000))
    confirming = Server.confirming.confirm(Seen.of(first_quote(operator)), march(2))
    withdrawing = Server.requests.withdraw(request_of(binta).id)
    accepted = race([
      binta.new_call(withdrawing),
      operator.new_call(confirming),
      operator.new_call(confirming),
    ]).map(is_accepted)

    expect accepted.count(it => it) == 1
    expect confirmed_share(awa) == if accepted[0] { none } else { some(22_500) }
  })
}

test "a load is confirmed whole and once, even if the server crashes or its disk fails"
    with scenarios {
  play(() => {
    (operator, awa, binta) = (operator_with_truck(), asking("awa", 6_000), asking("binta", 2_000))
    confirming = Server.confirming.confirm(Seen.of(first_quote(operator)), march(2))
    same_call = operator.with_header("idempotency-key", "first")
    _ = simulate(() => same_call.post_call(confirming))
    expect (confirmed_share(awa) is none) == (confirmed_share(binta) is none)
    _ = same_call.send(confirming)
    expect confirmed_share(awa) == 22_500 and confirmed_share(binta) == 7_500
  })
}

// ## Through the page

test "the operator confirms once everyone can afford it, and a household sees the day"
    with scenarios, test_tabs {
  play(() => {
    operator = operator_with_truck()
    (_, binta) = (asking("awa", 6_000), asking("binta", 2_000, limit: 7_000))
    (office, home) = (operator.open_tab("/loads/yoff"), binta.open_tab("/"))
    expect office.is_disabled("Confirm load 1") and office.value("Day of the trip") == "2027-03-02"

    change_request(binta, limit: 8_000)
    expect becomes_true(15s, () => office.is_enabled("Confirm load 1"))
    office.type("Day of the trip", "2027-03-04")
    office.click("Confirm load 1")
    expect office.is_visible("Nobody is waiting in this neighborhood.")

    expect becomes_true(15s, () => home.is_visible("The truck comes on Thursday, March 4, 2027"))
    expect shown(home, ".amount") == ["7,500 F"] and not home.is_visible("Withdraw")
    expect home.attribute("Call the operator: 77 000 00 00", "href") == "tel:770000000"
  })
}

test "a household isn't told that the truck is coming on a day that has passed"
    with scenarios, test_tabs {
  play(() => {
    (operator, awa) = (operator_with_truck(), asking("awa", 6_000))
    _ = confirm_first(operator)
    wait(48h)
    expect shown(awa.open_tab("/"), "h1") == ["The truck was due on Tuesday, March 2, 2027"]
  })
}
