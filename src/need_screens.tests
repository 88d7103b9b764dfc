// The line that tells a household how large a neighbor it needs.
import test_tabs { BrowserTab, css }
import server/scenarios { becomes_true }
import ./main { play }
import ./helpers/households { asking, change_request, withdraw_request }
import ./helpers/operating {
  board_page, confirm_first, operator_with_truck, put_household_back, set_household_aside,
  set_truck,
}
import ./helpers/screens { shown }

fn one_more(volume: Str, room: Str) -> List<Text> {
  [
    "One more neighbor with at least {volume} L would bring your share within your limit. There's room for {room} L.",
  ]
}

const not_enough: List<Text> = [
  "One more neighbor wouldn't be enough to bring your share within your limit.",
]

// The page isn't reloaded, so it has to follow the change.
fn comes_to_read(tab: BrowserTab, lines: List<Text>) -> Bool {
  becomes_true(15s, () => shown(tab, ".need") == lines)
}

test "the line goes from an open page when the neighbor comes" with scenarios, test_tabs {
  play(() => {
    _ = operator_with_truck()
    awa = asking("awa", 4_000, limit: 15_000).open_tab("/")
    expect shown(awa, ".need") == one_more("4,000", "6,000")

    binta = asking("binta", 4_000, limit: 15_000).open_tab("/")
    expect comes_to_read(awa, [])
    for tab in [awa, binta] { expect shown(tab, ".amount, .need") == ["15,000 F"] }
  })
}

test "two households read the same volume, in French as in English" with scenarios, test_tabs {
  play(() => {
    _ = operator_with_truck()
    (awa, binta) = (asking("awa", 4_000, limit: 13_000), asking("binta", 4_000, limit: 13_000))
    tabs = [awa.open_tab("/"), binta.open_tab("/")]
    for tab in tabs {
      expect shown(tab, ".need") == one_more("1,300", "2,000")
      tab.click("Français")
      expect shown(tab, ".need") == [
        "Avec un voisin de plus, d’au moins 1 300 L, votre part ne dépasserait plus votre plafond. Il reste de la place pour 2 000 L.",
      ]
      tab.click("English")
    }

    coumba = asking("coumba", 1_300, limit: 5_000).open_tab("/")
    expect shown(coumba, ".amount, .need") == ["4,194 F"]
    for tab in tabs {
      expect comes_to_read(tab, []) and shown(tab, ".amount") == ["12,903 F"]
    }
  })
}

test "a franc less, and even a neighbor who fills the truck isn't enough"
    with scenarios, test_tabs {
  play(() => {
    _ = operator_with_truck()
    awa = asking("awa", 4_000, limit: 12_000)
    tab = awa.open_tab("/")
    expect shown(tab, ".need") == one_more("6,000", "6,000")

    change_request(awa, limit: 11_999)
    expect comes_to_read(tab, not_enough)
    tab.click("Français")
    expect shown(tab, ".need")
      == ["Un seul voisin de plus ne suffirait pas : votre part dépasserait encore votre plafond."]
  })
}

test "the smallest tank does, until there's no room for it" with scenarios, test_tabs {
  play(() => {
    _ = operator_with_truck()
    awa = asking("awa", 9_000, limit: 29_999)
    tab = awa.open_tab("/")
    expect shown(tab, ".need") == one_more("100", "1,000")

    change_request(awa, liters: 9_950)
    expect comes_to_read(tab, not_enough)
  })
}

test "a tank that an earlier load has room for doesn't help" with scenarios, test_tabs {
  play(() => {
    _ = operator_with_truck()
    awa = asking("awa", 7_000, limit: 30_000)
    tab = asking("binta", 6_000, limit: 25_000).open_tab("/")
    expect shown(awa.open_tab("/"), ".amount, .need") == ["30,000 F"]
    expect shown(tab, ".need") == one_more("3,100", "4,000")

    change_request(awa, liters: 6_000)
    expect comes_to_read(tab, not_enough)
  })
}

test "the line follows the truck, and a request that's in no load has none"
    with scenarios, test_tabs {
  play(() => {
    (operator, awa) = (operator_with_truck(), asking("awa", 4_000, limit: 15_000))
    tab = awa.open_tab("/")
    set_truck(operator, 10_000, 24_000)
    expect comes_to_read(tab, one_more("2,400", "6,000"))

    set_household_aside(operator, awa, :over_limit)
    expect comes_to_read(tab, [])
    put_household_back(operator, awa)
    expect comes_to_read(tab, one_more("2,400", "6,000"))

    set_truck(operator, 3_000, 24_000)
    expect comes_to_read(tab, []) and tab.is_visible("Your tank doesn't fit the truck")
  })
}

test "a review that's due makes no difference, and a confirmed request has no line"
    with scenarios, test_tabs {
  play(() => {
    (operator, _) = (operator_with_truck(), asking("omar", 10_000))
    booked = asking("dame", 10_000).open_tab("/")
    tab = asking("awa", 4_000, limit: 15_000).open_tab("/")
    _ = (confirm_first(operator), confirm_first(operator))
    withdraw_request(asking("binta", 4_000))
    expect board_page(operator).review is not none

    tab.reload()
    booked.reload()
    expect shown(tab, ".need") == one_more("4,000", "6,000")
    expect booked.has_text(css("h1"), "The truck comes") and shown(booked, ".need").is_empty()
  })
}

test "each household's line goes by its own limit, and never a neighbor's"
    with scenarios, test_tabs {
  play(() => {
    _ = operator_with_truck()
    (awa, binta) = (asking("awa", 4_000, limit: 15_000), asking("binta", 4_000, limit: 13_000))
    (awa_tab, binta_tab) = (awa.open_tab("/"), binta.open_tab("/"))
    expect shown(awa_tab, ".amount, .need") == ["15,000 F"]
    expect shown(binta_tab, ".need") == one_more("1,300", "2,000")

    change_request(awa, limit: 14_000)
    expect comes_to_read(awa_tab, one_more("600", "2,000"))
    change_request(binta, limit: 11_999)
    expect comes_to_read(binta_tab, not_enough)
    awa_tab.reload()
    expect shown(awa_tab, ".need") == one_more("600", "2,000")
  })
}

test "the line is below the share, and fits a small phone" with scenarios, test_tabs {
  set_time_limit(2m)
  play(() => {
    set_truck(operator_with_truck(), 100_000, 10_000_000)
    tab = asking("awa", 100, limit: 10_000).open_tab("/")
    if each(false, true) { tab.click("Français") }
    tab.resize(320, 700)
    (share, line) = (tab.bounding_box(css(".amount")), tab.bounding_box(css(".need")))
    expect line.y > share.y + share.height
    expect line.x > 0.0 and line.x + line.width < 320.0
  })
}
