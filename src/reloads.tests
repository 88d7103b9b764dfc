// A load's day outlasts a reload of the operator's tab. shown_loads.tests has the generated cases.
import test_tabs { BrowserTab, css, wait }
import server/scenarios { becomes_true }
import ./main { play }
import ./schedule
import ./trips
import ./helpers/households { asking, booked_day, change_request }
import ./helpers/operating { march, operator_with_truck, seen_plan, set_household_aside }
import ./helpers/screens { day_field, shown }
import ./helpers/suggesting { the_three }

fn comes_to_show(office: BrowserTab, days: [Int]) -> Bool {
  becomes_true(15s, () => office.count(css(".proposal")) == days.size)
    and List.filled_by(days.size, at => office.value(day_field(at + 1)))
      == days.map(day => "{march(day)}")
}

test "both parts of a load that has split keep its day through a reload" with scenarios, test_tabs {
  play(() => {
    (operator, _, binta) = (operator_with_truck(), asking("Awa", 4_000), asking("Binta", 4_000))
    office = operator.open_tab("/loads/yoff")
    office.type(day_field(1), "2027-03-05")
    change_request(binta, liters: 7_000)
    expect comes_to_show(office, [5, 5])
    for _ in 0..each(1, 2) { office.reload() }

    expect comes_to_show(office, [5, 5])
    expect not office.has_text(css("body"), "You had typed")
    office.click("Confirm load 2")
    expect booked_day(binta) == march(5)
  })
}

test "so does a load whose oldest household was set aside, and a new load starts at tomorrow"
    with scenarios, test_tabs {
  play(() => {
    (operator, awa, _) = (operator_with_truck(), asking("Awa", 4_000), asking("Binta", 4_000))
    office = operator.open_tab("/loads/yoff")
    office.type(day_field(1), "2027-03-05")
    set_household_aside(operator, awa, :unreachable)
    wait(2s)
    expect shown(office, ".proposal .household strong") == ["Binta"]
    office.reload()
    expect comes_to_show(office, [5])
    _ = asking("Coumba", 7_000)
    expect comes_to_show(office, [5, 2])
  })
}

test "a day belongs to its own tab and neighborhood, and is there after a look at another screen"
    with scenarios, test_tabs {
  play(() => {
    (operator, _) = (operator_with_truck(), asking("Awa", 4_000))
    _ = asking("Omar", 4_000, neighborhood: :ngor)
    (office, other) = (operator.open_tab("/loads/yoff"), operator.open_tab("/loads/yoff"))
    office.type(day_field(1), "2027-03-05")
    other.type(day_field(1), "2027-03-06")
    office.click("All loads")
    office.click("Ngor")
    expect comes_to_show(office, [2])
    office.type(day_field(1), "2027-03-08")
    office.click("All loads")
    office.click("Yoff")
    expect comes_to_show(office, [5])
    for tab in [office, other] { tab.reload() }

    expect comes_to_show(office, [5]) and comes_to_show(other, [6])
  })
}

test "a load that was confirmed leaves no day for when its trip is canceled"
    with scenarios, test_tabs {
  play(() => {
    (operator, _) = (operator_with_truck(), the_three())
    office = operator.open_tab("/loads/yoff")
    office.type(css(".suggestion [name=day]"), "2027-03-05")
    office.type(day_field(2), "2027-03-08")
    office.click("Confirm the suggested load")
    office.click("Trips")
    trip_id = operator.send(Server.schedule.upcoming())[0].id
    operator.send(Server.trips.cancel(seen_plan(operator, trip_id)))
    office.visit("/loads/yoff")
    expect comes_to_show(office, [2, 2])
    expect office.value(css(".suggestion [name=day]")) == "2027-03-02"
  })
}

test "the operator is told if the tab can't store a day, and can still book it"
    with scenarios, test_tabs {
  play(() => {
    (operator, awa) = (operator_with_truck(), asking("Awa", 4_000))
    office = operator.open_tab("/loads/yoff")
    office.set_storage_full(true)
    office.type(day_field(1), "2027-03-05")
    expect office.is_visible("Your changes couldn't be saved on this device.")
    office.click("Confirm load 1")
    expect booked_day(awa) == march(5)
  })
}
