import test_tabs { css }
import server/scenarios
import ./main { play }
import ./trips
import ./helpers/accounts { joined, signed_in }
import ./helpers/households { asking }
import ./helpers/operating {
  confirm_first, finish_today, operator_with_truck, seen_plan, set_truck,
}
import ./helpers/screens { shown }

test "the operator enters the truck, and is told of a capacity in the wrong unit"
    with scenarios, test_tabs {
  play(() => {
    operator = signed_in("admin")
    tab = operator.open_tab("/truck")
    tab.type("Capacity in liters", "8")
    tab.type("Trip price in francs", "28000")
    tab.type("Your phone number", "77 123 45 67")
    tab.click("Save")
    expect tab.has_text(css("form"), "1 m³ is 1,000 liters")
    expect operator.send(Server.truck.current()) is none

    tab.type("Capacity in liters", "8000")
    tab.click("Save")
    expect operator.send(Server.truck.current())
      == Terms { capacity: 8_000, price: 28_000, phone: "77 123 45 67" }
    expect shown(tab, "output") == ["In a full truck, 1,000 L costs 3,500 F."]
  })
}

test "a household can't set the truck, and an old form can't overwrite it" with scenarios {
  play(() => {
    operator = operator_with_truck()
    saved = operator.send(Server.truck.current())
    cheap = Edit.of(saved, some(Terms { capacity: 10_000, price: 1, phone: "77 000 00 00" }))
    expect joined("awa").send(Server.truck.save(cheap)) fails e and e.kind is :forbidden

    late = Edit.of(none, some(Terms { capacity: 5_000, price: 1, phone: "77 000 00 00" }))
    expect operator.send(Server.truck.save(late)) fails _
    expect operator.send(Server.truck.current())?.price == 30_000
  })
}

test "the truck can't be made smaller than a confirmed trip, until that's done or canceled"
    with scenarios, test_tabs {
  play(() => {
    (operator, _, _) = (operator_with_truck(), asking("awa", 6_000), asking("binta", 2_000))
    id = confirm_first(operator)
    tab = operator.open_tab("/truck")
    tab.type("Capacity in liters", "7999")
    tab.click("Save")
    expect operator.send(Server.truck.current())?.capacity == 10_000
    expect tab.has_text(css("form"), "A confirmed trip has 8000 liters.")
    set_truck(operator, 8_000, 30_000)

    if each(true, false) {
      finish_today(operator, id)
    } else {
      operator.send(Server.trips.cancel(seen_plan(operator, id)))
    }

    set_truck(operator, 5_000, 30_000)
  })
}
