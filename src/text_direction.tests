// A name or an address may be in a script that's written from right to left.
import test_tabs { BrowserTab, css }
import server/scenarios { TestClient }
import ./account { joined }
import ./confirming { confirm_first }
import ./main { play, shown }
import ./requests { Details, details_for, request_of }
import ./setting_aside
import ./truck { operator_with_truck }

fn living_at(name: Str, address: Str, phone: Str) -> TestClient {
  household = joined(name)
  household.send(Server.requests.add(:yoff, Details { ..details_for(name, 4_000), address, phone }))
  household
}

// A page's text is in the right order even when it's drawn backwards, so this goes by the layout.
// A twin has the same address and number, and then an invisible mark that ends the Arabic. If the
// number were drawn backwards, it would be further left than the twin's.
fn expect_twins_match(tab: BrowserTab, phone: Str) {
  expect shown(tab, ".phone") == [Text(phone), Text(phone)]
  starts = tab.bounding_boxes(css(".household small")).map(box => box.x)
  numbers = tab.bounding_boxes(css(".phone")).map(box => box.x)
  expect (numbers[0] - starts[0]).round() == (numbers[1] - starts[1]).round()
}

test "a phone number comes after the whole of an address that has Arabic in it"
    with scenarios, test_tabs {
  set_time_limit(2m)
  (address, phone) =
    each(("Villa 12, مسجد النور", "77 123 45 67"), ("مسجد النور 12", "+221 78 555 12 34"))
  play(() => {
    (operator, awa) = (operator_with_truck(), living_at("Awa", address, phone))
    _ = living_at("Twin", "{address}\u{200e}", phone)
    tab = operator.open_tab("/loads/yoff")
    if each(false, true) { tab.click("Français") }
    expect_twins_match(tab, phone)

    operator.send(Server.setting_aside.set_aside(request_of(awa).id, :unreachable))
    tab.reload()
    expect tab.count(css(".set-aside .phone")) == 1
    expect_twins_match(tab, phone)

    operator.send(Server.setting_aside.put_back(request_of(awa).id))
    tab.visit("/trips/{confirm_first(operator)}")
    expect_twins_match(tab, phone)
  })
}
