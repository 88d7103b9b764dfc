import test_tabs { BrowserTab, css, wait }
import server/scenarios { anonymous, kill, start, stored_rows }
import ./main { play }
import ./truck
import ./helpers/accounts { joined, signed_in }
import ./helpers/households {
  ask, asking, change_request, details_for, request_of, withdraw_request,
}
import ./helpers/operating { operator_with_truck, set_truck }
import ./helpers/racing { is_accepted, race }
import ./helpers/screens { not_a_number, shown }

test "a household makes, changes and withdraws a request, and can then ask again" with scenarios {
  play(() => {
    awa = asking("awa", 2_000, limit: 9_000)
    first = request_of(awa)
    expect first.details == details_for("awa", 2_000, limit: 9_000)

    change_request(awa, liters: 2_500, limit: 12_000)
    expect request_of(awa).details == details_for("awa", 2_500, limit: 12_000)
    expect request_of(awa).asked_at == first.asked_at

    withdraw_request(awa)
    expect awa.send(Server.requests.mine()) is none
    ask(awa, "awa", 1_000, neighborhood: :ngor)
    expect request_of(awa).neighborhood is :ngor
  })
}

test "a household that asks from several phones at once has one request" with scenarios {
  play(() => {
    awa = joined("awa")
    volumes = [2_000, 3_000, 4_000]
    replies = race(
      volumes.map(liters => awa.new_call(Server.requests.add(:yoff, details_for("awa", liters))))
    )
    expect replies.count(reply => reply.contains("You already have a request")) == 2
    winner = replies.find_where(is_accepted) else panic("one is accepted")
    expect request_of(awa).details.liters == volumes[winner]
  })
}

test "a request that's sent again after a crash is saved once" with scenarios {
  play(() => {
    awa = joined("awa")
    same_call = awa.with_header("idempotency-key", "first")
    ask(same_call, "awa", 2_000)
    first = request_of(awa)
    kill()
    start([])
    ask(same_call, "awa", 2_000)
    expect request_of(awa) == first
  })
}

fn tables_with(text: Str) -> List<Text> {
  stored_rows().filter(row => row.value.contains(text)).map(row => row.table)
}

test "a withdrawn address is erased, apart from a reply that's kept for a day in case of a repeat"
    with scenarios {
  play(() => {
    awa = asking("awa", 2_000)
    change_request(awa, limit: 12_000)
    expect tables_with("Villa awa").has("contacts")
    withdraw_request(awa)
    expect tables_with("Villa awa") == ["kit_keys_used"]
    scenarios.wait(25h)
    expect tables_with("Villa awa").is_empty()
  })
}

test "a tank that's larger than the truck is refused, with the truck's size" with scenarios {
  play(() => {
    (operator, awa) = (operator_with_truck(), joined("awa"))
    expect ask(awa, "awa", 10_001) fails e and e.message == "The truck holds only 10000 liters."
    ask(awa, "awa", 10_000)
    expect change_request(awa, liters: 10_001) fails e and e.field == "liters"

    // If it's the truck that has shrunk, they can still change the rest.
    set_truck(operator, 8_000, 30_000)
    change_request(awa, limit: 25_000)
  })
}

test "nobody else can change or withdraw a request, and an operator can't make one" with scenarios {
  play(() => {
    (operator, awa) = (operator_with_truck(), asking("awa", 2_000))
    request = request_of(awa)
    raised = Edit.of(request.details, details_for("awa", 2_000, limit: 99_000))
    for other in [joined("binta"), copy operator] {
      expect other.send(Server.requests.change(request.id, raised)) fails e and e.kind is :not_found
      expect other.send(Server.requests.withdraw(request.id)) fails e and e.kind is :not_found
    }

    expect anonymous().send(Server.requests.withdraw(request.id)) fails e and e.kind is :signed_out
    expect ask(operator, "admin", 2_000) fails e and e.kind is :forbidden
    expect request_of(awa) == request
  })
}

// ## Through the page

fn fill_in(tab: BrowserTab, liters: Str, limit: Str) {
  tab.type("Volume in liters", liters)
  tab.type("The most you can pay, in francs", limit)
  tab.type("Address or landmark", "Behind the bakery")
  tab.type("Phone number", "77 555 01 02")
}

test "a household asks, changes its limit and withdraws" with scenarios, test_tabs {
  play(() => {
    awa = joined("awa")
    tab = awa.open_tab("/")
    tab.type("Neighborhood", "grand_yoff")
    fill_in(tab, "2500", "9000")
    tab.click("Join the line")
    expect request_of(awa).neighborhood is :grand_yoff
    expect shown(tab, ".facts dd")
      == ["2,500 L", "9,000 F", "Behind the bakery", "77 555 01 02", "Mar 1, 2027"]

    tab.click("Change")
    tab.type("The most you can pay, in francs", "11000")
    tab.click("Save")
    expect shown(tab, ".facts dd")[1] == "11,000 F"

    tab.click("Withdraw")
    tab.click("Keep it")
    expect awa.send(Server.requests.mine()) is not none
    tab.click("Withdraw")
    tab.click("Withdraw it")
    expect tab.is_visible("Join the line") and tab.value("Volume in liters") == ""
  })
}

test "both forms say what the operator sees of the limit, and what's kept"
    with scenarios, test_tabs {
  play(() => {
    is_new = each(true, false)
    tab = (if is_new { joined("awa") } else { asking("awa", 2_000) }).open_tab("/")
    if not is_new { tab.click("Change") }
    expect tab.has_text(css("form"), "The operator sees whether your share is within it.")
    expect tab.is_visible("Your address, phone number and limit are kept after the trip.")

    if not is_new { tab.click("Cancel") }
    tab.click("Français")
    if not is_new { tab.click("Modifier") }
    expect tab.has_text(css("form"), "Le vidangeur voit si votre part le dépasse ou non.")
    expect tab.has_text(css("form"), "votre plafond sont conservés après la tournée.")
  })
}

test "a mistake is explained, and what was typed stays" with scenarios, test_tabs {
  play(() => {
    _ = operator_with_truck()
    tab = joined("awa").open_tab("/?neighborhood=ngor")
    fill_in(tab, "12000", "0")
    tab.click("Join the line")
    expect tab.is_visible("Enter an amount from 1 to 10,000,000 francs.")
    tab.type("The most you can pay, in francs", "9000")
    tab.click("Join the line")
    expect tab.has_text(css("form"), "The truck holds only 10000 liters.")
    expect tab.value("Neighborhood") == "ngor" and tab.value("Volume in liters") == "12000"
  })
}

test "each volume and amount can be pasted with its digits in groups" with scenarios, test_tabs {
  play(() => {
    (operator, awa) = (signed_in("admin"), joined("Awa"))
    office = operator.open_tab("/truck")
    office.paste("Capacity in liters", "8 000")
    office.paste("Trip price in francs", "28.000")
    office.type("Your phone number", "77 123 45 67")
    office.click("Save")
    expect operator.send(Server.truck.current()) is some(saved)
      and (saved.capacity, saved.price) == (8_000, 28_000)

    home = awa.open_tab("/?neighborhood=yoff")
    fill_in(home, "", "")
    home.paste("Volume in liters", "2.500")
    home.paste("The most you can pay, in francs", "28,000")
    home.click("Join the line")
    expect shown(home, ".facts dd")[..2] == ["2,500 L", "28,000 F"]
    expect shown(home, ".amount") == ["28,000 F"]
  })
}

test "a tank that's too large is refused before a bad phone number, and neither saves anything"
    with scenarios, test_tabs {
  play(() => {
    (_, awa) = (operator_with_truck(), joined("Awa"))
    tab = awa.open_tab("/?neighborhood=yoff")
    fill_in(tab, "12000", "30000")
    tab.type("Phone number", "123456")
    tab.click("Join the line")
    expect shown(tab, ".field-error") == ["The truck holds only 10000 liters."]

    tab.type("Volume in liters", "4000")
    tab.click("Join the line")
    expect shown(tab, ".field-error") == [Text(not_a_number)]
    expect awa.send(Server.requests.mine()) is none and tables_with("Behind the bakery").is_empty()
  })
}

test "after a reload, a half-filled request is quoted back without its limit"
    with scenarios, test_tabs {
  play(() => {
    tab = joined("Awa").open_tab("/?neighborhood=yoff")
    fill_in(tab, "2 500", "9000")
    tab.reload()
    expect tab.screen().contains("You had typed: “2500 Behind the bakery 77 555 01 02”")
    expect tab.value("The most you can pay, in francs") == ""
  })
}

test "a volume can be worked out from the tank's sides" with scenarios, test_tabs {
  play(() => {
    tab = joined("awa").open_tab("/")
    tab.click("Not sure? Work it out from the tank's size")
    tab.type("Length in cm", "200")
    tab.type("Width in cm", "120")
    tab.type("Depth in cm", "150")
    tab.click(css(".measurer button"))
    expect tab.value("Volume in liters") == "3600"
  })
}

test "Enter in a tank's side uses the measured volume, and doesn't save the old one"
    with scenarios, test_tabs {
  play(() => {
    awa = asking("awa", 2_000)
    tab = awa.open_tab("/")
    tab.click("Change")
    tab.click("Not sure? Work it out from the tank's size")
    side = each("Length in cm", "Width in cm", "Depth in cm")

    // There's no volume yet, so this does nothing.
    tab.press_in(side, "enter")
    expect tab.is_visible("Change your request")

    tab.type("Length in cm", "200")
    tab.type("Width in cm", "120")
    tab.type("Depth in cm", "150")
    tab.press_in(side, "enter")
    expect tab.value("Volume in liters") == "3600"
    tab.click("Save")
    expect request_of(awa).details.liters == 3_600
  })
}

test "a number with a country code is dialed with its plus sign" with scenarios, test_tabs {
  play(() => {
    (operator, awa) = (operator_with_truck(), joined("awa"))
    details = Details { ..details_for("awa", 2_000), phone: "+221 (77) 123-45.67" }
    awa.send(Server.requests.add(:yoff, details))
    expect operator.open_tab("/loads/yoff").attribute(css("a.phone"), "href") == "tel:+221771234567"
  })
}

test "a request is made once, whatever the network does" with scenarios, test_tabs {
  play(() => {
    tab = joined("awa").open_tab("/?neighborhood=yoff")
    fill_in(tab, "2500", "9000")
    tab.set_network(each(:lost_request(1), :lost_reply(1), :repeat(5s)))
    tab.click("Join the line")
    wait(45s)
    expect tab.is_visible("Your request") and not tab.screen().contains("already")
  })
}
