import test_tabs { css }
import server/scenarios { anonymous }
import ./main { play }
import ./helpers/accounts { signed_in }
import ./helpers/households { asking }
import ./helpers/operating { board_page, operator_with_truck, set_truck }
import ./helpers/screens { has_bands, shown }

// Yoff has two loads. The first is 8,000 liters, and Binta's share of it is a franc too much.
fn fill_the_lines() {
  _ = asking("Awa", 6_000, limit: 22_500)
  _ = asking("Omar", 2_000, neighborhood: :camberene)
  _ = asking("Coumba", 5_000, limit: 41_234)
  _ = asking("Binta", 2_000, limit: 7_499)
}

test "the board has each neighborhood, longest wait first, and adds them up"
    with scenarios, test_tabs {
  play(() => {
    operator = operator_with_truck()
    fill_the_lines()
    tab = operator.open_tab("/")
    expect tab.address() == "/loads"
    expect shown(tab, ".stats dd") == ["4", "15,000 L", "2"]
    expect shown(tab, ".tile h2") == ["Yoff", "Cambérène"]
    expect shown(tab, ".tile hgroup p") == ["3 households · 2 loads", "1 household · 1 load"]
    expect shown(tab, ".tile .badge")
      == ["1 household can't afford it", "Ready to confirm", "Ready to confirm"]
  })
}

test "a load shows who can afford their share, and no limit reaches the page"
    with scenarios, test_tabs {
  play(() => {
    operator = operator_with_truck()
    fill_the_lines()
    tab = operator.open_tab("/loads")
    tab.click("Yoff")
    first = "[aria-label='Load 1']"
    expect shown(tab, "{first} .household strong") == ["Awa", "Binta"]
    expect shown(tab, "{first} .household small")[1] == "Villa Binta · 77 111 11 11"
    expect shown(tab, "{first} td:nth-child(3)") == ["6,000 L", "2,000 L"]
    expect shown(tab, ".share") == ["22,500 F", "7,500 F", "30,000 F"]
    expect shown(tab, ".verdict") == ["Within", "Over", "Within"]
    expect has_bands(tab, first, [60, 20]) and shown(tab, ".band.warning") == ["B"]
    expect not tab.received_text().contains(each("7499", "41234"))
  })
}

test "the board says what's missing, and lists a tank that's in no load" with scenarios, test_tabs {
  play(() => {
    operator = signed_in("admin")
    tab = operator.open_tab("/loads")
    expect tab.is_visible("Enter the truck") and tab.has_text(css(".empty"), "Nobody is waiting")

    _ = (asking("Awa", 9_000), asking("Binta", 2_000))
    set_truck(operator, 8_000, 24_000)
    tab.visit("/loads/yoff")
    expect shown(tab, ".unplaced strong") == ["Awa"] and shown(tab, ".share") == ["24,000 F"]
  })
}

test "only an operator can see the board" with scenarios {
  play(() => {
    awa = asking("Awa", 6_000)
    expect awa.send(Server.board.all()) fails e and e.kind is :forbidden
    expect board_page(awa) fails e and e.kind is :forbidden
    expect anonymous().send(Server.board.all()) fails e and e.kind is :signed_out
  })
}

test "a load of many households is listed whole" with scenarios, test_tabs {
  set_time_limit(2m)
  play(() => {
    operator = operator_with_truck()
    for number in 1..=30 { _ = asking("house{number}", 100) }

    expect shown(operator.open_tab("/loads/yoff"), ".share") == List.filled(30, "1,000 F")
  })
}

test "on a wide screen each member of a load has one row, and on a phone a card"
    with scenarios, test_tabs {
  set_time_limit(2m)
  play(() => {
    operator = operator_with_truck()
    _ = (asking("Awa", 6_000), asking("Binta", 2_000, limit: 1))
    tab = operator.open_tab("/loads/yoff")
    if each(false, true) { tab.click("Français") }
    for width in [1_200, 1_000, 390] {
      tab.resize(width, 900)
      card = tab.bounding_box(css(".proposal"))
      for number in 1..=2 {
        row = "tbody tr:nth-child({number})"
        name = tab.bounding_box(css("{row} .household"))
        share = tab.bounding_box(css("{row} .share"))
        expect (share.y < name.y + name.height) == (width > 390)
        button = tab.bounding_box(css("{row} button"))
        expect button.x + button.width < card.x + card.width - 10.0
      }
    }
  })
}
