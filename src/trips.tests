import test_tabs { BrowserTab, css }
import server/scenarios { anonymous, becomes_true, wait }
import ./account
import ./main { play }
import ./people
import ./requests
import ./helpers/accounts { id_of, invited }
import ./helpers/households { ask, asking, confirmed_share, request_of }
import ./helpers/operating {
  confirm_first, finish_today, first_quote, march, operator_with_truck, seen_plan,
}
import ./helpers/screens { shown }

test "a trip can't be done before its day, and then its households can ask again" with scenarios {
  play(() => {
    (operator, awa) = (operator_with_truck(), asking("awa", 6_000))
    seen = seen_plan(operator, confirm_first(operator))
    expect operator.send(Server.trips.finish(seen)) fails e
      and e.message.contains("hasn't come yet")
    expect ask(awa, "awa", 1_000) fails e and e.message == "You already have a request."

    wait(each(15h, 72h))
    operator.send(Server.trips.finish(seen))
    expect awa.send(Server.requests.mine()) is none
    ask(awa, "awa", 1_000)
    expect first_quote(operator).shares.map(it => it.liters) == [1_000]
  })
}

test "a trip that's done can't be moved, canceled or done again" with scenarios {
  play(() => {
    (operator, _) = (operator_with_truck(), asking("awa", 6_000))
    id = confirm_first(operator)
    finish_today(operator, id)
    seen = seen_plan(operator, id)
    call = each(
      Server.trips.move_to(seen, march(5)),
      Server.trips.cancel(seen),
      Server.trips.finish(seen),
    )
    expect operator.send(call) fails e and e.message == "That trip is already done."
  })
}

test "a moved trip keeps its shares, and can't be canceled from an old screen" with scenarios {
  play(() => {
    (operator, awa) = (operator_with_truck(), asking("awa", 6_000))
    seen = seen_plan(operator, confirm_first(operator))
    last_year = time.Date.of(2026, 3, 5) else never
    expect operator.send(Server.trips.move_to(seen, last_year)) fails e and e.field == "day"
    operator.send(Server.trips.move_to(seen, march(5)))
    expect request_of(awa).standing is :confirmed(booking) and booking.day == march(5)
    expect operator.send(Server.trips.cancel(seen)) fails e and e.code == "changed_elsewhere"
    expect confirmed_share(awa) == 30_000
  })
}

test "canceling puts households back ahead of newer ones, once they've been paid back"
    with scenarios {
  play(() => {
    (operator, awa) = (operator_with_truck(), asking("awa", 6_000))
    id = confirm_first(operator)
    (_, seen) = (asking("binta", 7_000), seen_plan(operator, id))
    operator.send(Server.trips.set_paid(request_of(awa).id, id, true))
    expect operator.send(Server.trips.cancel(seen)) fails e and e.message.contains("has paid")

    operator.send(Server.trips.set_paid(request_of(awa).id, id, false))
    operator.send(Server.trips.cancel(seen))
    expect first_quote(operator).shares.map(it => it.liters) == [6_000]
    expect request_of(awa).canceled_day == march(2)
    expect operator.send(Server.trips.sheet(id)) fails e and e.kind is :not_found
  })
}

test "canceling doesn't put a disabled account back in the loads" with scenarios {
  play(() => {
    (operator, _, (binta, binta_id)) =
      (operator_with_truck(), asking("awa", 6_000), invited("binta"))
    ask(binta, "binta", 2_000)
    id = confirm_first(operator)
    operator.send(Server.people.set_disabled(binta_id, true))
    operator.send(Server.trips.cancel(seen_plan(operator, id)))
    expect first_quote(operator).shares.map(it => it.liters) == [6_000]
  })
}

test "a household can't read or change a trip, even its own" with scenarios {
  play(() => {
    (operator, awa) = (operator_with_truck(), asking("awa", 6_000))
    id = confirm_first(operator)
    seen = seen_plan(operator, id)
    expect awa.send(Server.trips.sheet(id)) fails e and e.kind is :forbidden
    expect awa.send(Server.trips.disabled_on(id)) fails e and e.kind is :forbidden
    expect awa.send(
      each(
        Server.trips.set_paid(request_of(awa).id, id, true),
        Server.trips.move_to(seen, march(5)),
        Server.trips.finish(seen),
        Server.trips.cancel(seen),
      )
    ) fails e and e.kind is :forbidden
    expect operator.send(Server.trips.set_paid("a stranger", id, true)) fails e
      and e.kind is :not_found
  })
}

// ## Through the page

test "the operator collects a share, moves the trip to today and finishes it"
    with scenarios, test_tabs {
  play(() => {
    (operator, _, _) = (operator_with_truck(), asking("Awa", 6_000), asking("Binta", 2_000))
    tab = operator.open_tab("/trips/{confirm_first(operator)}")
    expect shown(tab, ".household strong") == ["Awa", "Binta"]
    expect shown(tab, ".share") == ["22,500 F", "7,500 F"]
    tab.click("Binta has paid")
    expect shown(tab, ".stats dd") == ["8,000 L", "of 10,000 L", "7,500 F", "22,500 F"]

    tab.click("Change the day")
    tab.type("Day of the trip", "2027-02-28")
    tab.click("Save")
    expect tab.is_visible("That day has already passed.")
    tab.type("Day of the trip", "2027-03-01")
    tab.click("Save")
    expect tab.is_visible("Monday, March 1, 2027")

    tab.click("Mark as done")
    tab.click("Yes, it's done")
    expect shown(tab, ".badge") == ["Done"] and not tab.is_visible("Cancel the trip")
    tab.click("Awa has paid")
    expect shown(tab, ".stats dd")[3] == "0 F"
  })
}

test "the operator cancels a trip, and its load is back on the board" with scenarios, test_tabs {
  play(() => {
    (operator, _) = (operator_with_truck(), asking("Awa", 6_000))
    tab = operator.open_tab("/trips/{confirm_first(operator)}")
    tab.click("Cancel the trip")
    tab.click("Cancel it")
    expect tab.address() == "/trips" and tab.has_text(css("p.empty"), "No trips are planned")
    tab.click("Loads")
    expect shown(tab, ".tile h2") == ["Yoff"]
  })
}

// ## A disabled account on a trip

fn marked(sheet: BrowserTab) -> List<Text> {
  shown(sheet, "tr:has(.disabled-account) .household strong")
}

test "the sheet marks a disabled account, which stays on the trip" with scenarios, test_tabs {
  play(() => {
    (operator, awa, _) = (operator_with_truck(), asking("Awa", 4_000), asking("Binta", 4_000))
    _ = asking("Cheikh", 2_000)
    (id, cheikh_id) = (confirm_first(operator), id_of(operator, "Cheikh"))
    (sheet, home_before) = (operator.open_tab("/trips/{id}"), awa.open_tab("/").screen())
    expect marked(sheet).is_empty()

    operator.send(Server.people.set_disabled(cheikh_id, true))
    expect becomes_true(15s, () => marked(sheet) == ["Cheikh"])
    expect shown(sheet, ".disabled-account") == ["Account disabled. Phone them with the day."]
    expect shown(sheet, ".share") == ["12,000 F", "12,000 F", "6,000 F"]
    expect awa.open_tab("/").screen() == home_before

    operator.send(Server.people.set_disabled(cheikh_id, false))
    expect becomes_true(15s, () => marked(sheet).is_empty())
  })
}

test "a sheet that's still to go marks just those who can't see their day" (
  switches: List<Bool>,
  is_done: Bool,
) with scenarios, test_tabs {
  play(() => {
    // Diarra doesn't fit, so she isn't on this trip.
    names: List<Text> = ["Awa", "Binta", "Cheikh", "Diarra"]
    operator = operator_with_truck()
    for name in names { _ = asking(name, 3_000) }

    id = confirm_first(operator)
    for at, is_disabled in switches[..min(switches.size, 8)] {
      operator.send(Server.people.set_disabled(id_of(operator, names[at % 4]), is_disabled))
    }

    if is_done { finish_today(operator, id) }
    locked_out = names[..3].filter(name => {
      anonymous().send(Server.account.sign_in("{name}@example.com", "a-password")) fails _
    })

    expect marked(operator.open_tab("/trips/{id}")) == if is_done { [] } else { locked_out }
  })
}
