import test_tabs { css }
import server/scenarios { TestClient, becomes_true, kill, start }
import ./board
import ./main { play }
import ./people
import ./helpers/accounts { id_of, invited, signed_in }
import ./helpers/households {
  ask, asking, change_request, confirmed_share, request_of, withdraw_request,
}
import ./helpers/operating {
  board_page, confirm_first, first_quote, operator_with_truck, set_household_aside, set_truck,
}
import ./helpers/screens { shown }

test "a household that's set aside makes room, is told why, and gets its place back"
    with scenarios, test_tabs {
  play(() => {
    (operator, _) = (operator_with_truck(), asking("Awa", 6_000))
    (binta, _) = (asking("Binta", 4_000, limit: 9_000), asking("Coumba", 2_000))
    (office, home) = (operator.open_tab("/loads/yoff"), binta.open_tab("/"))
    office.click("Set Binta aside")
    office.click("Their share is over their limit")
    office.click("Set aside")
    expect shown(office, ".proposal .household strong") == ["Awa", "Coumba"]
    expect shown(office, ".share") == ["22,500 F", "7,500 F"]
    expect shown(office, ".set-aside .badge") == ["Their share is over their limit"]

    expect becomes_true(15s, () => home.has_text(css(".hero"), "Your share was over your limit"))
    home.click("Send the request again")
    expect shown(home, "dialog output")[0].contains("12,000 F")
    home.type("The most you can pay, in francs", "12000")
    home.click("Save")
    expect shown(home, ".amount") == ["12,000 F"]
  })
}

test "the operator can find a request that's set aside, and put it back" with scenarios, test_tabs {
  play(() => {
    (operator, awa) = (operator_with_truck(), asking("Awa", 6_000))
    set_household_aside(operator, awa, :out_of_area)
    office = operator.open_tab("/loads")
    expect shown(office, ".stats dd") == ["0", "0 L", "0"] and office.count(css(".tile")) == 0
    office.click("Yoff")
    office.click("Put Awa back")
    expect shown(office, ".share") == ["30,000 F"]
  })
}

test "nobody is told that they're over their limit when they aren't" with scenarios {
  play(() => {
    (operator, awa) = (operator_with_truck(), asking("awa", 6_000, limit: 30_000))
    expect set_household_aside(operator, awa, :over_limit) fails e
      and e.message.contains("isn't over its limit")
  })
}

test "a tank that no longer fits the truck has no share, so isn't set aside for its limit"
    with scenarios, test_tabs {
  play(() => {
    (operator, awa) = (operator_with_truck(), asking("Awa", 9_000, limit: 1))
    set_truck(operator, 8_000, 30_000)
    office = operator.open_tab("/loads/yoff")
    office.click("Set Awa aside")
    expect shown(office, "dialog label") == ["They can't be reached", "The truck can't get there"]
    expect set_household_aside(operator, awa, :over_limit) fails e
      and e.message == "This household's share isn't over its limit."
  })
}

test "a household can't set a neighbor aside, and nobody can once it's confirmed" with scenarios {
  play(() => {
    (operator, awa, binta) = (operator_with_truck(), asking("awa", 6_000), asking("binta", 2_000))
    id = request_of(awa).id
    call = each(Server.setting_aside.set_aside(id, :unreachable), Server.setting_aside.put_back(id))
    expect binta.send(call) fails e and e.kind is :forbidden
    _ = confirm_first(operator)
    expect operator.send(call) fails e and e.message == "That request has been confirmed."
  })
}

test "withdrawing a request that's set aside changes no share, so needs no review" with scenarios {
  play(() => {
    (operator, awa, binta) = (operator_with_truck(), asking("awa", 6_000), asking("binta", 2_000))
    set_household_aside(operator, binta, :unreachable)
    if each(false, true) { change_request(binta) }
    withdraw_request(binta)
    _ = confirm_first(operator)
    expect confirmed_share(awa) == 30_000
  })
}

test "disabling an account takes its request out of the loads" with scenarios {
  play(() => {
    (operator, _, (binta, binta_id)) =
      (operator_with_truck(), asking("awa", 6_000), invited("binta"))
    ask(binta, "binta", 2_000)
    operator.send(Server.people.set_disabled(binta_id, true))
    expect first_quote(operator).shares.map(it => it.liters) == [6_000]
  })
}

test "a disabled account's request can't be put back until the account is enabled" with scenarios {
  play(() => {
    (operator, (binta, binta_id)) = (operator_with_truck(), invited("binta"))
    ask(binta, "binta", 2_000)
    putting_back = Server.setting_aside.put_back(request_of(binta).id)
    operator.send(Server.people.set_disabled(binta_id, true))
    expect operator.send(putting_back) fails e and e.message.contains("account is disabled")
    expect board_page(operator).loads.is_empty()

    // Enabling the account doesn't put the request back by itself.
    operator.send(Server.people.set_disabled(binta_id, false))
    expect board_page(operator).loads.is_empty()
    operator.send(putting_back)
    _ = confirm_first(operator)
    expect confirmed_share(signed_in("binta")) == 30_000
  })
}

test "a household can ask to come back without changing anything" with scenarios, test_tabs {
  play(() => {
    (operator, awa) = (operator_with_truck(), asking("awa", 6_000))
    set_household_aside(operator, awa, :unreachable)
    home = awa.open_tab("/")
    expect home.is_visible("To ask to come back, send your request again. It's up to the operator.")
    home.click("Send the request again")
    expect home.is_visible("If you come back, it will be in your old place.")
    home.click("Save")
    expect shown(home, ".verdict") == ["You've asked to come back. The operator will decide."]
    expect home.count(css(".amount")) == 0
  })
}

// ## Coming back

// Cheikh is set aside from a load in which his share was 6,000 F. Returns the operator and him.
fn cheikh_aside(reason: Reason) -> (TestClient, TestClient) {
  (operator, _, _) = (operator_with_truck(), asking("Awa", 4_000), asking("Binta", 4_000))
  cheikh = asking("Cheikh", 2_000, limit: if reason is :over_limit { 1 } else { 30_000 })
  set_household_aside(operator, cheikh, reason)
  (operator, cheikh)
}

fn first_shares(operator: TestClient) -> List<Int> {
  first_quote(operator).shares.map(it => it.share)
}

test "a request that's sent again unchanged doesn't hold up its neighbors again" with scenarios {
  play(() => {
    (operator, cheikh) = cheikh_aside(each(:over_limit, :unreachable, :out_of_area))
    change_request(cheikh)
    expect first_shares(operator) == [15_000, 15_000]
    _ = confirm_first(operator)
  })
}

test "one that's set aside for its limit rejoins once that covers its share, and not a franc sooner"
    with scenarios {
  play(() => {
    (operator, cheikh) = cheikh_aside(:over_limit)
    change_request(cheikh, limit: 5_999)
    expect request_of(cheikh).details.limit == 5_999
    expect request_of(cheikh).standing is :asking_back(:over_limit)
    expect first_shares(operator) == [15_000, 15_000]

    change_request(cheikh, limit: 6_000)
    expect first_shares(operator) == [12_000, 12_000, 6_000]
    expect board_page(operator).set_aside.is_empty()
  })
}

test "the share that counts is the one for its new volume, in its old place" with scenarios {
  play(() => {
    (operator, cheikh) = cheikh_aside(:over_limit)

    // Diarra has taken his room, so at the back of the line he'd pay for a whole truck.
    _ = asking("Diarra", 2_000)
    (liters, share) = each((1_000, 3_334), (2_000, 6_000), (3_000, 30_000))
    change_request(cheikh, liters: liters, limit: share - 1)
    expect request_of(cheikh).standing is :asking_back(:over_limit)
    change_request(cheikh, limit: share)
    expect request_of(cheikh).standing is :waiting(load) and load.own_share == share
    expect board_page(operator).review is none
  })
}

test "a tank that no longer fits the truck has no share to afford, so it stays aside"
    with scenarios {
  play(() => {
    (operator, cheikh) = cheikh_aside(:over_limit)
    set_truck(operator, 1_999, 30_000)
    change_request(cheikh, limit: 30_000)
    expect request_of(cheikh).standing is :asking_back(:over_limit)
  })
}

test "withdrawing and asking again goes to the back of the line" with scenarios {
  play(() => {
    (operator, cheikh) = cheikh_aside(:out_of_area)
    _ = asking("Diarra", 2_000)
    withdraw_request(cheikh)
    ask(cheikh, "Cheikh", 2_000)
    loads = board_page(operator).loads
    expect loads[1].members.map(it => it.household.name) == ["Cheikh"]
  })
}

test "the mark goes when a household rejoins by raising its limit" with scenarios, test_tabs {
  play(() => {
    (operator, cheikh) = cheikh_aside(:over_limit)
    change_request(cheikh, limit: 5_999)
    office = operator.open_tab("/loads/yoff")
    expect shown(office, ".badge")
      == ["Ready to confirm", "Their share is over their limit", "Asks to come back"]
    expect not office.received_text().contains("5999")

    change_request(cheikh, limit: 6_000)
    expect becomes_true(15s, () => shown(office, ".share") == ["12,000 F", "12,000 F", "6,000 F"])
    expect shown(office, ".badge") == ["Ready to confirm"]
    expect operator.send(Server.board.with_asking()).is_empty()
  })
}

test "the operator sees who asks to come back, declines, and later puts them back"
    with scenarios, test_tabs {
  play(() => {
    (operator, cheikh) = cheikh_aside(:out_of_area)
    omar = asking("Omar", 1_000, neighborhood: :ngor)
    set_household_aside(operator, omar, :unreachable)
    home = cheikh.open_tab("/")
    before = shown(home, ".hero p")
    home.click("Send the request again")
    home.type("Address or landmark", "On the paved road")
    home.click("Save")
    kill()
    start([])

    office = operator.open_tab("/loads")
    expect shown(office, ".asking-back > *") == ["Someone is asking to come back in:", "Yoff"]
    office.click(css(".asking-back a"))
    expect shown(office, ".set-aside small") == ["On the paved road · 77 111 11 11"]
    expect shown(office, ".set-aside .badge") == ["The truck can't get there", "Asks to come back"]
    expect shown(office, ".share") == ["15,000 F", "15,000 F"]

    office.click("Decline to put Cheikh back")
    expect shown(office, ".set-aside .badge") == ["The truck can't get there"]
    expect shown(office, ".set-aside button") == ["Put back"]
    expect operator.open_tab("/loads").count(css(".asking-back")) == 0
    expect becomes_true(15s, () => shown(home, ".hero p") == before)

    change_request(cheikh)
    expect becomes_true(15s, () => office.is_visible("Asks to come back"))
    test_tabs.wait(1s)
    office.click("Put Cheikh back")
    expect shown(office, ".share") == ["12,000 F", "12,000 F", "6,000 F"]
    expect operator.send(Server.board.with_asking()).is_empty()
  })
}

test "a disabled account that asks to come back can be declined, but not put back"
    with scenarios, test_tabs {
  play(() => {
    (operator, awa) = (operator_with_truck(), asking("Awa", 4_000))
    set_household_aside(operator, awa, :unreachable)
    change_request(awa)
    operator.send(Server.people.set_disabled(id_of(operator, "Awa"), true))
    office = operator.open_tab("/loads/yoff")
    expect shown(office, ".set-aside .badge") == ["They can't be reached", "Asks to come back"]

    office.click("Put Awa back")
    expect office.has_text(css("body"), "This household's account is disabled.")
    expect shown(office, ".set-aside .badge") == ["They can't be reached", "Asks to come back"]
    office.click("Decline to put Awa back")
    expect shown(office, ".set-aside .badge") == ["They can't be reached"]
  })
}

test "no household can put a request back or decline it, even its own" with scenarios {
  play(() => {
    (_, cheikh) = cheikh_aside(:out_of_area)
    change_request(cheikh)
    id = request_of(cheikh).id
    call = each(Server.setting_aside.put_back(id), Server.setting_aside.decline(id))
    for household in [signed_in("Awa"), copy cheikh] {
      expect household.send(call) fails e and e.kind is :forbidden
    }

    expect request_of(cheikh).standing is :asking_back(:out_of_area)
  })
}
