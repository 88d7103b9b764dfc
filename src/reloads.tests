// A load's day outlasts a reload of the operator's tab. shown_loads.tests has the generated cases.
import test_tabs { BrowserTab, css, wait }
import server/scenarios { becomes_true }
import ./confirming { booked_day, day_field, march }
import ./main { play, shown }
import ./requests { asking, change_request, request_of }
import ./setting_aside
import ./truck { operator_with_truck }

fn comes_to_show(office: BrowserTab, days: [Int]) -> Bool {
  becomes_true(15s, () => office.count(css(".proposal")) == days.size)
    and List.filled_by(days.size, at => office.value(day_field(at + 1)))
      == days.map(day => "{march(day)}")
}

test "both parts of a load that has split keep its day through a reload" with scenarios, test_tabs {
  play(() => {
    (operator, _, binta) = (operator_with_truck(), asking("Awa", 4_000), asking("Binta", 4_000))
    office = operator.open_tab("/loads/yoff")
    office.type(day_field(1), "2027-03-05")
    change_request(binta, liters: 7_000)
    expect comes_to_show(office, [5, 5])
    for _ in 0..each(1, 2) { office.reload() }

    expect comes_to_show(office, [5, 5])
    expect not office.has_text(css("body"), "You had typed")
    office.click("Confirm load 2")
    expect booked_day(binta) == march(5)
  })
}

test "so does a load whose oldest household was set aside, and a new load starts at tomorrow"
    with scenarios, test_tabs {
  play(() => {
    (operator, awa, _) = (operator_with_truck(), asking("Awa", 4_000), asking("Binta", 4_000))
    office = operator.open_tab("/loads/yoff")
    office.type(day_field(1), "2027-03-05")
    operator.send(Server.setting_aside.set_aside(request_of(awa).id, :unreachable))
    wait(2s)
    expect shown(office, ".proposal .household strong") == ["Binta"]
    office.reload()
    expect comes_to_show(office, [5])
    _ = asking("Coumba", 7_000)
    expect comes_to_show(office, [5, 2])
  })
}
