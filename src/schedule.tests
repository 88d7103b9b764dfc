import test_tabs { css }
import server/scenarios { wait }
import ./main { play }
import ./trips
import ./helpers/households { asking, request_of }
import ./helpers/operating {
  confirm_first, confirm_quote, finish_today, first_quote, march, operator_with_truck,
}
import ./helpers/screens { shown }

test "the trips to come are listed soonest first, and an overdue one is marked"
    with scenarios, test_tabs {
  play(() => {
    operator = operator_with_truck()
    _ = (asking("awa", 6_000), asking("binta", 2_000), asking("coumba", 9_000), asking("di", 7_000))
    for day in [5, 1, 2] {
      _ = confirm_quote(operator, first_quote(operator), day: march(day))
    }

    wait(24h)
    tab = operator.open_tab("/trips")
    expect shown(tab, ".calendar strong") == ["1", "2", "5"]
    expect shown(tab, ".trip p")
      == ["1 household · 9,000 L", "1 household · 7,000 L", "2 households · 8,000 L"]
    expect shown(tab, ".trip .badge") == ["Overdue", "Today"]
    expect tab.screen().contains("Trips appear here once they're done.")
  })
}

test "a trip is marked as today's on a screen that was opened the day before"
    with scenarios, test_tabs {
  play(() => {
    (operator, _) = (operator_with_truck(), asking("awa", 6_000))
    _ = confirm_first(operator)
    wait(14h + 58m)
    tab = operator.open_tab("/trips")
    expect shown(tab, ".trip .badge").is_empty()
    test_tabs.wait(4m)
    expect shown(tab, ".trip .badge") == ["Today"]
  })
}

test "the finished trips show what's still owed, and can be sorted and searched"
    with scenarios, test_tabs {
  play(() => {
    (operator, awa, _) = (operator_with_truck(), asking("awa", 6_000), asking("binta", 2_000))
    _ = asking("omar", 3_000, neighborhood: :medina)
    finish_today(operator, confirm_quote(operator, first_quote(operator, neighborhood: :medina)))
    yoff = confirm_first(operator)
    operator.send(Server.trips.set_paid(request_of(awa).id, yoff, true))
    finish_today(operator, yoff)

    tab = operator.open_tab("/trips")
    expect tab.count(css(".trip")) == 0
    expect shown(tab, "tbody tr:first-child td")
      == ["Mar 1, 2027", "Yoff", "2", "8,000 L", "30,000 F", "7,500 F"]
    tab.visit("/trips?sort=-owed")
    expect shown(tab, "td:last-child") == ["30,000 F", "7,500 F"]
    tab.visit("/trips?search=medi")
    expect shown(tab, "td:nth-child(2)") == ["Médina"]
  })
}
