import test_tabs { css }
import server/scenarios { becomes_true }
import ./main { play }
import ./trips
import ./helpers/households { ask, asking, request_of }
import ./helpers/operating { confirm_first, finish_today, operator_with_truck, seen_plan }
import ./helpers/screens { shown }

test "a household sees its own earlier trips, and a form that's filled in from the last"
    with scenarios, test_tabs {
  play(() => {
    (operator, awa, binta) = (operator_with_truck(), asking("awa", 6_000), asking("binta", 2_000))
    first = confirm_first(operator)
    operator.send(Server.trips.set_paid(request_of(awa).id, first, true))
    finish_today(operator, first)
    ask(awa, "awa", 1_000)
    ask(binta, "binta", 4_000)
    finish_today(operator, confirm_first(operator))

    tab = awa.open_tab("/")
    expect shown(tab, ".history small") == ["1,000 L", "6,000 L"]
    expect shown(tab, ".history .number") == ["6,000 F", "22,500 F"]
    expect shown(tab, ".history .badge") == ["To pay", "Paid"]
    expect shown(tab, ".history hgroup p") == ["Sharing has saved you 31,500 F."]

    expect tab.value("Neighborhood") == "yoff" and tab.value("Address or landmark") == "Villa awa"
    tab.type("The most you can pay, in francs", "9000")
    tab.click("Join the line")
    expect request_of(awa).details.liters == 1_000
  })
}

test "a household is told when its payment is recorded, and when its trip is canceled"
    with scenarios, test_tabs {
  play(() => {
    (operator, awa) = (operator_with_truck(), asking("awa", 6_000))
    id = confirm_first(operator)
    operator.send(Server.trips.set_paid(request_of(awa).id, id, true))
    tab = awa.open_tab("/")
    expect shown(tab, ".verdict") == ["The operator has recorded your payment."]

    operator.send(Server.trips.set_paid(request_of(awa).id, id, false))
    operator.send(Server.trips.cancel(seen_plan(operator, id)))
    expect becomes_true(15s, () => tab.is_visible("Your share so far"))
    expect tab.has_text(css(".alert"), "The trip of Mar 2, 2027 was canceled.")
  })
}
