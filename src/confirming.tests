import test_tabs { css }
import server/scenarios { becomes_true, wait }
import ./main { play }
import ./requests
import ./helpers/accounts { invited }
import ./helpers/households {
  asking, booked_day, change_request, confirmed_share, request_of, withdraw_request,
}
import ./helpers/operating {
  confirm_first, confirm_quote, first_quote, march, operator_with_truck, put_household_back,
  set_household_aside, set_truck,
}
import ./helpers/racing { is_accepted, race }
import ./helpers/sample_state { disable_binta, two_waiting }
import ./helpers/screens { day_field, shown }

test "a load is confirmed when a share equals its limit, and not when it's a franc over"
    with scenarios {
  play(() => {
    operator = operator_with_truck()
    (awa, binta) = (asking("awa", 6_000), asking("binta", 2_000, limit: 7_499))
    expect confirm_first(operator) fails e and e.message.contains("can't afford its share")
    expect confirmed_share(awa) is none

    change_request(binta, limit: 7_500)
    _ = confirm_first(operator)
    expect confirmed_share(awa) == 22_500 and confirmed_share(binta) == 7_500
  })
}

test "a load isn't confirmed if it has changed since the operator saw it" with scenarios {
  play(() => {
    operator = operator_with_truck()
    (awa, binta) = (asking("awa", 6_000), asking("binta", 2_000))
    seen = first_quote(operator)
    match each("withdraws", "joins", "volume", "price", "capacity") {
      "withdraws" => withdraw_request(binta)
      "joins" => _ = asking("coumba", 1_000)
      "volume" => change_request(binta, liters: 2_001)
      "price" => set_truck(operator, 10_000, 29_000)
      else => set_truck(operator, 9_000, 30_000)
    }

    expect confirm_quote(operator, seen) fails e
      and e.message.contains("has changed since you saw it")
    expect confirmed_share(awa) is none
  })
}

test "a limit that's lowered after the operator looked still counts" with scenarios {
  play(() => {
    (operator, awa) = (operator_with_truck(), asking("awa", 6_000))
    seen = first_quote(operator)
    change_request(awa, limit: 29_999)
    expect confirm_quote(operator, seen) fails e and e.message.contains("can't afford")
  })
}

test "nobody confirms shares of their own making, and a household confirms nothing" with scenarios {
  play(() => {
    (operator, awa, _) = (operator_with_truck(), asking("awa", 6_000), asking("binta", 2_000))
    var quote = first_quote(operator)
    expect confirm_quote(awa, quote) fails e and e.kind is :forbidden
    quote.shares[0].share -= 1_000
    quote.shares[1].share += 1_000
    expect confirm_quote(operator, quote) fails e and e.kind is :invalid
    expect confirm_quote(operator, Quote { ..quote, shares: [] }) fails e and e.kind is :invalid
  })
}

test "a disabled account that an earlier release left in line isn't booked" {
  var db = two_waiting()
  tx = disable_binta(edit db)
  expect check_nobody_is_disabled(db, tx, lines.loads_in(db, :yoff)[0]) fails e
    and e.message.contains("has a disabled account")
}

test "a trip's day is from today to 90 days ahead" with scenarios {
  play(() => {
    (operator, _) = (operator_with_truck(), asking("awa", 6_000))
    wait(24h)
    quote = first_quote(operator)
    expect confirm_quote(operator, quote, day: march(1)) fails e
      and e.message == "That day has already passed."
    expect confirm_quote(operator, quote, day: march(2).plus_days(91) else never) fails e
      and e.field == "day"
    _ = confirm_quote(operator, quote, day: march(2).plus_days(each(0, 90)) else never)
  })
}

test "nothing that happens later changes a confirmed share" with scenarios {
  play(() => {
    (operator, awa, binta) = (operator_with_truck(), asking("awa", 6_000), asking("binta", 2_000))
    _ = confirm_first(operator)
    expect withdraw_request(binta) fails e and e.message.contains("call the operator")
    expect change_request(binta, limit: 1) fails e and e.message.contains("call the operator")
    set_truck(operator, 8_000, 90_000)
    coumba = asking("coumba", 1_000)
    expect confirmed_share(awa) == 22_500 and confirmed_share(coumba) is none
  })
}

test "of two confirmations and a withdrawal at the same moment, exactly one succeeds"
    with scenarios {
  play(() => {
    (operator, awa, binta) = (operator_with_truck(), asking("awa", 6_000), asking("binta", 2_000))
    confirming = Server.confirming.confirm(Seen.of(first_quote(operator)), march(2))
    withdrawing = Server.requests.withdraw(request_of(binta).id)
    accepted = race([
      binta.new_call(withdrawing),
      operator.new_call(confirming),
      operator.new_call(confirming),
    ]).map(is_accepted)

    expect accepted.count(it => it) == 1
    expect confirmed_share(awa) == if accepted[0] { none } else { some(22_500) }
  })
}

test "a load is confirmed whole and once, even if the server crashes or its disk fails"
    with scenarios {
  play(() => {
    (operator, awa, binta) = (operator_with_truck(), asking("awa", 6_000), asking("binta", 2_000))
    confirming = Server.confirming.confirm(Seen.of(first_quote(operator)), march(2))
    same_call = operator.with_header("idempotency-key", "first")
    _ = simulate(() => same_call.post_call(confirming))
    expect (confirmed_share(awa) is none) == (confirmed_share(binta) is none)
    _ = same_call.send(confirming)
    expect confirmed_share(awa) == 22_500 and confirmed_share(binta) == 7_500
  })
}

// ## Through the page

test "the operator confirms once everyone can afford it, and a household sees the day"
    with scenarios, test_tabs {
  play(() => {
    operator = operator_with_truck()
    (_, binta) = (asking("awa", 6_000), asking("binta", 2_000, limit: 7_000))
    (office, home) = (operator.open_tab("/loads/yoff"), binta.open_tab("/"))
    expect office.is_disabled("Confirm load 1") and office.value("Day of the trip") == "2027-03-02"

    change_request(binta, limit: 8_000)
    expect becomes_true(15s, () => office.is_enabled("Confirm load 1"))
    office.type("Day of the trip", "2027-03-04")
    office.click("Confirm load 1")
    expect office.is_visible("Nobody is waiting in this neighborhood.")

    expect becomes_true(15s, () => home.is_visible("The truck comes on Thursday, March 4, 2027"))
    expect shown(home, ".amount") == ["7,500 F"] and not home.is_visible("Withdraw")
    expect home.attribute("Call the operator: 77 000 00 00", "href") == "tel:770000000"
  })
}

test "Confirm is stopped once if the shares changed on the screen" with scenarios, test_tabs {
  play(() => {
    (operator, awa, binta) = (operator_with_truck(), asking("awa", 6_000), asking("binta", 2_000))
    office = operator.open_tab("/loads/yoff")
    change_request(binta, liters: 4_000)
    expect becomes_true(15s, () => shown(office, ".share") == ["18,000 F", "12,000 F"])
    office.click("Confirm load 1")
    expect office.has_text(css("form"), "has changed since") and confirmed_share(awa) is none
    office.click("Confirm load 1")
    expect confirmed_share(awa) == 18_000
  })
}

test "a household isn't told that the truck is coming on a day that has passed"
    with scenarios, test_tabs {
  play(() => {
    (operator, awa) = (operator_with_truck(), asking("awa", 6_000))
    _ = confirm_first(operator)
    wait(48h)
    expect shown(awa.open_tab("/"), "h1") == ["The truck was due on Tuesday, March 2, 2027"]
  })
}

// ## A load that changes on the screen

test "a load keeps its day when its oldest household is set aside, and the first press is stopped"
    with scenarios, test_tabs {
  play(() => {
    (operator, (other, _)) = (operator_with_truck(), invited("moussa", :operator))
    households = [asking("Awa", 4_000), asking("Binta", 3_000), asking("Coumba", 2_000)]
    office = operator.open_tab("/loads/yoff")
    office.type("Day of the trip", "2027-03-05")
    set_household_aside(other, households[0], :unreachable)
    expect becomes_true(15s, () => shown(office, ".share") == ["18,000 F", "12,000 F"])
    expect office.value("Day of the trip") == "2027-03-05"
    expect not office.has_text(css("body"), "You had typed")

    test_tabs.wait(1s)
    office.click("Confirm load 1")
    expect office.has_text(css("form"), "has changed since")
    expect households.all(it => booked_day(it) is none)
    office.click("Confirm load 1")
    expect households.map(booked_day) == [none, march(5), march(5)]
    expect households.map(confirmed_share) == [none, 18_000, 12_000]
  })
}

test "a load keeps its day when an older household is put back, and the first press is stopped"
    with scenarios, test_tabs {
  play(() => {
    operator = operator_with_truck()
    households = [asking("Awa", 4_000), asking("Binta", 3_000), asking("Coumba", 2_000)]
    set_household_aside(operator, households[0], :unreachable)
    office = operator.open_tab("/loads/yoff")
    office.type("Day of the trip", "2027-03-05")
    match each("on this screen", "elsewhere") {
      "on this screen" => office.click("Put Awa back")
      else => put_household_back(operator, households[0])
    }

    expect becomes_true(15s, () => shown(office, ".share") == ["13,333 F", "10,000 F", "6,667 F"])
    test_tabs.wait(1s)
    office.click("Confirm load 1")
    expect households.all(it => booked_day(it) is none)
    office.click("Confirm load 1")
    expect households.all(it => booked_day(it) == march(5))
  })
}

test "a load that hasn't changed keeps its day when the one above is confirmed, and takes one press"
    with scenarios, test_tabs {
  play(() => {
    (operator, awa, _) = (operator_with_truck(), asking("Awa", 6_000), asking("Binta", 4_000))
    (coumba, office) = (asking("Coumba", 7_000), operator.open_tab("/loads/yoff"))
    office.type(day_field(2), "2027-03-08")
    office.click("Confirm load 1")
    expect booked_day(awa) == march(2) and booked_day(coumba) is none

    test_tabs.wait(1s)
    office.click("Confirm load 1")
    expect booked_day(coumba) == march(8) and confirmed_share(coumba) == 30_000
  })
}

test "a double click on Confirm doesn't get past the stop" with scenarios, test_tabs {
  play(() => {
    (operator, awa, binta) = (operator_with_truck(), asking("awa", 6_000), asking("binta", 2_000))
    office = operator.open_tab("/loads/yoff")
    change_request(binta, liters: 4_000)
    expect becomes_true(15s, () => shown(office, ".share") == ["18,000 F", "12,000 F"])
    test_tabs.wait(1s)
    office.double_click("Confirm load 1")
    expect office.has_text(css("form"), "has changed since") and confirmed_share(awa) is none
  })
}

test "a change that only comes with the server's refusal doesn't stop a second press"
    with scenarios, test_tabs {
  play(() => {
    (operator, awa, binta) = (operator_with_truck(), asking("awa", 6_000), asking("binta", 2_000))
    office = operator.open_tab("/loads/yoff")
    office.set_network(:late_request(2s), only: "confirming/confirm")
    office.click("Confirm load 1")
    change_request(binta, liters: 4_000)
    test_tabs.wait(3s)
    expect office.has_text(css("form"), "has changed since") and confirmed_share(awa) is none
    expect shown(office, ".share") == ["18,000 F", "12,000 F"]
    office.click("Confirm load 1")
    expect confirmed_share(awa) == 18_000
  })
}

test "a load with nobody who was already shown starts at tomorrow, and takes one press"
    with scenarios, test_tabs {
  play(() => {
    (operator, _) = (operator_with_truck(), asking("awa", 6_000))
    office = operator.open_tab("/loads/yoff")
    office.type("Day of the trip", "2027-03-05")

    // The screen sees one load take the other's place.
    office.hide()
    _ = confirm_first(operator)
    binta = asking("binta", 2_000)
    office.show()
    expect becomes_true(15s, () => shown(office, ".household strong") == ["binta"])
    test_tabs.wait(1s)
    office.click("Confirm load 1")
    expect booked_day(binta) == march(2)
  })
}

test "a typed day is still there after a reload" with scenarios, test_tabs {
  play(() => {
    (operator, _, _) = (operator_with_truck(), asking("awa", 6_000), asking("binta", 7_000))
    office = operator.open_tab("/loads/yoff")
    office.type(day_field(2), "2027-03-08")
    _ = confirm_first(operator)
    office.reload()
    expect office.value("Day of the trip") == "2027-03-08"
  })
}
