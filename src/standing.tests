import test_tabs
import server/scenarios { becomes_true }
import ./main { play }
import ./helpers/accounts { joined, signed_in }
import ./helpers/households { asking, change_request, request_of, withdraw_request }
import ./helpers/operating { operator_with_truck, set_truck }
import ./helpers/screens { has_bands, shown }

test "a household sees its share of its own neighborhood's load" with scenarios, test_tabs {
  play(() => {
    _ = operator_with_truck()
    _ = (asking("awa", 4_000), asking("omar", 1_000, neighborhood: :ngor), asking("coumba", 7_000))
    tab = asking("binta", 2_000, limit: 10_000).open_tab("/")

    // Coumba didn't fit, and Omar lives elsewhere. So Binta has 2,000 of 6,000 liters.
    expect shown(tab, ".hero p") == [
      "Yoff",
      "10,000 F",
      "That's 20,000 F less than a truck of your own.",
      "If the truck fills up, you'll pay about 6,000 F.",
      "That's within your limit. It can change as neighbors come and go, until the operator confirms.",
      "Your load may have to wait on others. The operator may also book you with different neighbors, at a different share, but never over your limit.",
    ]
    expect shown(tab, ".portions small") == ["4,000 L", "2,000 L"]
    expect shown(tab, ".portions .number") == ["20,000 F", "10,000 F", "30,000 F"]
    expect shown(tab, ".portions .own .number") == ["10,000 F"]
    expect shown(tab, "figcaption") == ["6,000 L of 10,000 L · 60%"]
    expect has_bands(tab, ".tank", [40, 20]) and shown(tab, ".band:nth-child(2)") == ["You"]
    expect not tab.received_text().contains("awa")
  })
}

test "an open page follows the share as neighbors come and go" with scenarios, test_tabs {
  play(() => {
    _ = operator_with_truck()
    tab = asking("awa", 4_000, limit: 15_000).open_tab("/")
    expect shown(tab, ".verdict")
      == ["That's 15,000 F over your limit, so this load can't be confirmed yet."]

    binta = asking("binta", 6_000)
    expect becomes_true(15s, () => shown(tab, ".amount") == ["12,000 F"])
    expect not tab.screen().contains("If the truck fills up")

    withdraw_request(binta)
    expect becomes_true(15s, () => shown(tab, ".amount") == ["30,000 F"])
    expect tab.is_visible("You're the only one in this load so far.")
  })
}

test "a household is told why it has no share" with scenarios, test_tabs {
  play(() => {
    tab = asking("awa", 9_000).open_tab("/")
    expect tab.screen().contains("once the operator has entered the truck's price")
    set_truck(signed_in("admin"), 8_000, 24_000)
    expect becomes_true(15s, () => tab.is_visible("Your tank doesn't fit the truck"))
  })
}

test "the form shows what the share would be, before the limit is chosen"
    with scenarios, test_tabs {
  play(() => {
    _ = (operator_with_truck(), asking("awa", 4_000), asking("coumba", 2_000))
    tab = joined("binta").open_tab("/?neighborhood=yoff")
    tab.type("Volume in liters", "2000")
    expect shown(tab, "output") == [
      "With 2 neighbors, your share so far would be 7,500 F. In a full truck, it's about 6,000 F.",
    ]
    tab.type("Neighborhood", "ngor")
    expect shown(tab, "output")[0]
      .starts_with("Alone in a load, your share so far would be 30,000 F")
  })
}

test "the invitation leads to the household's neighborhood" with scenarios, test_tabs {
  play(() => {
    tab = asking("awa", 4_000, neighborhood: :grand_yoff).open_tab("/")
    link = tab.attribute("Invite by WhatsApp", "href") else ""
    expect link.starts_with("https://wa.me/?text=") and link.contains("http")
    expect link.ends_with("%2F%3Fneighborhood%3Dgrand_yoff")
  })
}

test "changing a request keeps its place ahead of newer ones" with scenarios {
  play(() => {
    _ = operator_with_truck()
    (_, binta, coumba) = (asking("awa", 6_000), asking("binta", 3_000), asking("coumba", 4_000))
    change_request(binta, liters: 4_000)
    expect request_of(binta).standing is :waiting(first) and first.own_share == 12_000
    expect request_of(coumba).standing is :waiting(second) and second.own_share == 30_000
  })
}

test "a household can switch to French, and write numbers as the French do"
    with scenarios, test_tabs {
  play(() => {
    _ = (operator_with_truck(), asking("awa", 4_000))
    tab = asking("binta", 2_000).open_tab("/")
    tab.click("Français")
    expect shown(tab, "h1") == ["Votre part pour l’instant"]
      and shown(tab, ".amount") == ["10 000 F"]

    tab.click("Modifier")
    tab.type("Volume en litres", "12 000")
    tab.click("Enregistrer")
    expect tab.is_visible("Le camion ne contient que 10000 litres.")
    tab.type("Volume en litres", "4 000")
    tab.click("Enregistrer")
    tab.click("English")
    expect shown(tab, ".amount") == ["15,000 F"]
  })
}

test "a preview keeps the household's place, and tells it from an equal neighbor" with scenarios {
  play(() => {
    _ = operator_with_truck()
    (_, binta, _) = (asking("awa", 5_000), asking("binta", 3_000), asking("coumba", 2_000))

    // At the end of the line, 5,000 liters wouldn't fit beside the other two.
    :waiting(load) = binta.send(Server.standing.preview(:yoff, 5_000)) else panic("it fits")
    expect load.own_share == 15_000 and load.portions.map(it => it.is_own) == [false, true]
  })
}
