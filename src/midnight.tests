// A phone's tab stays open for days, and the screens follow other people's changes without a
// reload.
import test_tabs
import server/scenarios { wait }
import ./main { play }
import ./helpers/households { asking }
import ./helpers/operating { confirm_first, operator_with_truck }

test "a screen that's left open past midnight shows what a new one does" with scenarios, test_tabs {
  set_time_limit(2m)
  play(() => {
    (operator, awa, _) = (operator_with_truck(), asking("awa", 6_000), asking("binta", 6_000))
    id = confirm_first(operator)
    (viewer, address): (scenarios.TestClient, Text) = match each(1, 2, 3, 4, 5) {
      1 => (awa, "/")
      2 => (operator, "/loads")
      3 => (operator, "/loads/yoff")
      4 => (operator, "/trips")
      else => (operator, "/trips/{id}")
    }

    // It's opened just before the trip's day begins, or just before it ends.
    wait(each(14h, 38h) + 58m)
    left_open = viewer.open_tab(address)
    test_tabs.wait(4m)
    expect left_open.screen() == viewer.open_tab(address).screen()
  })
}

test "a day that the operator has chosen stays as it is at midnight" with scenarios, test_tabs {
  play(() => {
    (operator, _) = (operator_with_truck(), asking("awa", 6_000))
    wait(14h + 58m)
    tab = operator.open_tab("/loads/yoff")
    tab.type("Day of the trip", "2027-03-09")
    test_tabs.wait(4m)
    expect tab.value("Day of the trip") == "2027-03-09"
  })
}
