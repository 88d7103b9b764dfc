// How a suggestion looks to the operator, and how little a household sees of one.
import test_tabs { BrowserTab, css, wait }
import server/scenarios { TestClient, becomes_true }
import ./main { play }
import ./helpers/households {
  asking, booked_day, change_request, confirmed_share, withdraw_request,
}
import ./helpers/operating { march, operator_with_truck, set_household_aside }
import ./helpers/screens { day_field, shown, suggested_day }
import ./helpers/suggesting { confirm_suggestion, counts, the_three }

const confirm = "Confirm the suggested load"

fn comes_to_suggest(office: BrowserTab, shares: List<Text>) -> Bool {
  is_shown = becomes_true(15s, () => shown(office, ".suggestion .share") == shares)
  wait(1s)
  is_shown
}

test "the operator finds a suggestion from the list of all loads, and confirms it"
    with scenarios, test_tabs {
  play(() => {
    (operator, (awa, _, _)) = (operator_with_truck(), the_three())
    office = operator.open_tab("/loads")
    expect shown(office, ".stats dd") == ["3", "13,500 L", "1"]
    expect shown(office, ".load-state > :first-child") == ["Suggested load", "Load 1", "Load 2"]
    expect shown(office, ".load-state .badge")[0] == "Ready to confirm"

    office.click("Yoff")
    expect shown(office, "article h2") == ["Suggested load", "Load 1", "Load 2"]
    expect shown(office, ".suggestion .household strong") == ["Awa", "Coumba"]
    expect shown(office, ".share") == ["12,631 F", "17,369 F", "15,000 F", "15,000 F", "30,000 F"]
    expect shown(office, ".passes-over > *") == ["It would pass over:", "Binta"]
    expect shown(office, ".suggestion button") == [confirm]
    expect not office.received_text().contains(each("13000", "18000"))

    office.type(suggested_day(), "2027-03-05")
    office.click(confirm)
    expect booked_day(awa) == march(5) and shown(office, "article h2") == ["Load 1"]
    expect shown(office, ".household-name > *") == ["Binta", "Passed over once"]
  })
}

test "the operator is told when no group works, and how many were tried" with scenarios, test_tabs {
  play(() => {
    (operator, (_, _, coumba)) = (operator_with_truck(), the_three())
    change_request(coumba, limit: 17_368)
    office = operator.open_tab("/loads")
    expect shown(office, ".stats dd")[2] == "0" and not office.is_visible("Suggested load")
    office.click("Yoff")
    expect office.has_text(css(".no-group"), "no other group works. The search tries the 12 oldest")
    office.click("Français")
    expect office.has_text(
      css(".no-group"),
      "aucun autre groupe ne convient. La recherche porte sur les 12",
    )

    change_request(coumba, limit: 30_000)
    expect becomes_true(15s, () => office.count(css(".no-group, .suggestion")) == 0)
  })
}

test "a count is beside its name in a load, in a suggestion and when it's set aside"
    with scenarios, test_tabs {
  play(() => {
    (operator, (_, binta, _)) = (operator_with_truck(), the_three())
    _ = confirm_suggestion(operator)
    for name in ["Dame", "Fatou"] { _ = asking(name, 5_000, limit: 15_000) }

    office = operator.open_tab("/loads/yoff")
    expect shown(office, ".passes-over .household-name > *") == ["Binta", "Passed over once"]
    office.click(confirm)
    expect shown(office, ".proposal .passed-over") == ["Passed over twice"]
    set_household_aside(operator, binta, :unreachable)
    expect becomes_true(
      15s,
      () => shown(office, ".set-aside .passed-over") == ["Passed over twice"],
    )
    office.click("Français")
    expect shown(office, ".set-aside .passed-over") == ["Devancé deux fois"]
  })
}

// ## A suggestion that changes on the screen

// Dame and Fatou could share a truck, but each is in a load that can't go. This returns Dame.
fn second_pair() -> TestClient {
  (_, dame) = (asking("Omar", 5_000, limit: 1), asking("Dame", 5_000, limit: 15_000))
  _ = (asking("Penda", 5_000, limit: 1), asking("Fatou", 5_000, limit: 15_000))
  dame
}

test "a suggestion keeps its own day, and the first press is stopped if its shares changed"
    with scenarios, test_tabs {
  play(() => {
    (operator, (awa, _, coumba)) = (operator_with_truck(), the_three())
    office = operator.open_tab("/loads/yoff")
    office.type(day_field(1), "2027-03-08")
    office.type(suggested_day(), "2027-03-05")
    change_request(coumba, liters: 6_000)
    expect comes_to_suggest(office, ["12,000 F", "18,000 F"])
    expect office.value(suggested_day()) == "2027-03-05"
    expect office.value(day_field(1)) == "2027-03-08" and office.value(day_field(2)) == "2027-03-02"

    if each(false, true) { office.double_click(confirm) } else { office.click(confirm) }
    expect office.has_text(css(".suggestion form"), "has changed since") and booked_day(awa) is none
    wait(1s)
    office.click(confirm)
    expect booked_day(awa) == march(5) and booked_day(coumba) == march(5)
    expect confirmed_share(awa) == 12_000 and office.value(day_field(1)) == "2027-03-08"
  })
}

test "a suggestion with wholly other households keeps the day, and its first press is stopped"
    with scenarios, test_tabs {
  play(() => {
    (operator, (awa, _, _)) = (operator_with_truck(), the_three())
    dame = second_pair()
    office = operator.open_tab("/loads/yoff")
    office.type(suggested_day(), "2027-03-05")
    change_request(awa, limit: 1)
    expect comes_to_suggest(office, ["15,000 F", "15,000 F"])
    office.click(confirm)
    expect booked_day(dame) is none
    office.click(confirm)
    expect booked_day(dame) == march(5)
  })
}

test "a change only in whom a suggestion would pass over keeps its day, and stops no press"
    with scenarios, test_tabs {
  play(() => {
    (operator, omar) = (operator_with_truck(), asking("Omar", 9_000, limit: 1))
    (awa, _, coumba) = the_three()
    office = operator.open_tab("/loads/yoff")
    expect shown(office, ".suggestion .share") == ["12,631 F", "17,369 F"]
    expect shown(office, ".passes-over strong") == ["Omar", "Binta"]
    office.type(suggested_day(), "2027-03-05")

    set_household_aside(operator, omar, :over_limit)
    expect becomes_true(15s, () => shown(office, ".passes-over strong") == ["Binta"])
    wait(1s)
    office.click(confirm)
    expect booked_day(awa) == march(5) and booked_day(coumba) == march(5)
    expect counts(operator) == "Binta 1, Omar 0"
  })
}

test "a suggestion that comes back after a review or a reload has its day, and takes one press"
    with scenarios, test_tabs {
  play(() => {
    (operator, (awa, _, _), dame) =
      (operator_with_truck(), the_three(), asking("Dame", 6_000, limit: 1))
    office = operator.open_tab("/loads/yoff")
    office.type(suggested_day(), "2027-03-05")
    if each(true, false) {
      withdraw_request(dame)
      expect comes_to_suggest(office, []) and office.count(css(".no-group")) == 0
      office.click("I've reviewed the new shares")
    } else {
      office.reload()
    }

    expect comes_to_suggest(office, ["12,631 F", "17,369 F"])
    expect office.value(day_field(1)) == "2027-03-02"
    office.click(confirm)
    expect booked_day(awa) == march(5)
  })
}

test "once a suggestion is confirmed, the next starts at tomorrow and takes one press"
    with scenarios, test_tabs {
  play(() => {
    (operator, (awa, _, _)) = (operator_with_truck(), the_three())
    office = operator.open_tab("/loads/yoff")
    office.type(suggested_day(), "2027-03-05")

    // The next is there at once, or only after the card has gone.
    is_at_once = each(true, false)
    if not is_at_once { office.click(confirm) }
    dame = second_pair()
    if is_at_once { office.double_click(confirm) }
    expect booked_day(awa) == march(5) and booked_day(dame) is none

    expect comes_to_suggest(office, ["15,000 F", "15,000 F"])
    office.click(confirm)
    expect booked_day(dame) == march(2)
  })
}

// ## What households read

test "a household's page is the same whether a group works, none does, or a neighbor's load is ready"
    with scenarios, test_tabs {
  play(() => {
    (_, (awa, binta, coumba)) = (operator_with_truck(), the_three())
    home = each(awa, binta).open_tab("/")
    before = home.screen()
    expect shown(home, ".amount") == ["15,000 F"]
    expect shown(home, ".may-regroup") == [
      "Your load may have to wait on others. The operator may also book you with different neighbors, at a different share, but never over your limit.",
    ]
    for limit in [17_368, 17_369, 30_000] {
      change_request(coumba, limit: limit)
      home.reload()
      expect home.screen() == before
    }

    // Coumba can now afford her load, and reads the same.
    ready = coumba.open_tab("/")
    expect shown(ready, ".may-regroup") == shown(home, ".may-regroup")
    ready.click("Français")
    expect ready.has_text(css(".may-regroup"), "jamais au-delà de votre plafond")
  })
}

test "once a suggestion is confirmed, its households see their trip, and one that's passed over is told"
    with scenarios, test_tabs {
  play(() => {
    (operator, (awa, binta, _)) = (operator_with_truck(), the_three())
    (booked, left) = (awa.open_tab("/"), binta.open_tab("/"))
    expect shown(left, ".passed-over").is_empty()
    _ = confirm_suggestion(operator)
    expect becomes_true(
      15s,
      () => shown(booked, ".amount") == ["12,631 F"] and shown(left, ".amount") == ["30,000 F"],
    )
    expect shown(booked, "h1") == ["The truck comes on Friday, March 5, 2027"]
    expect shown(booked, ".passed-over, .may-regroup").is_empty()
    expect shown(left, ".passed-over")
      == ["A load was booked without you. You keep your place in line."]
    left.click("Français")
    expect shown(left, ".passed-over")
      == ["Un chargement a été confirmé sans vous. Vous gardez votre place dans la file."]
  })
}
