import test_tabs { css }
import server/scenarios { TestClient, becomes_true }
import ./account { signed_in }
import ./board
import ./confirming { confirm_first, confirmed_share, first_quote }
import ./main { play, shown }
import ./people { invited }
import ./requests { ask, asking, change_request, request_of, withdraw_request }
import ./truck { operator_with_truck }

test "a household that's set aside makes room, is told why, and gets its place back"
    with scenarios, test_tabs {
  play(() => {
    (operator, _) = (operator_with_truck(), asking("Awa", 6_000))
    (binta, _) = (asking("Binta", 4_000, limit: 9_000), asking("Coumba", 2_000))
    (office, home) = (operator.open_tab("/loads/yoff"), binta.open_tab("/"))
    office.click("Set Binta aside")
    office.click("Their share is over their limit")
    office.click("Set aside")
    expect shown(office, ".proposal .household strong") == ["Awa", "Coumba"]
    expect shown(office, ".share") == ["22,500 F", "7,500 F"]
    expect shown(office, ".set-aside .badge") == ["Their share is over their limit"]

    expect becomes_true(15s, () => home.has_text(css(".hero"), "Your share was over your limit"))
    home.click("Rejoin the line")
    expect shown(home, "dialog output")[0].contains("12,000 F")
    home.type("The most you can pay, in francs", "12000")
    home.click("Save")
    expect shown(home, ".amount") == ["12,000 F"]
  })
}

test "the operator can find a request that's set aside, and put it back" with scenarios, test_tabs {
  play(() => {
    (operator, awa) = (operator_with_truck(), asking("Awa", 6_000))
    operator.send(Server.setting_aside.set_aside(request_of(awa).id, :out_of_area))
    office = operator.open_tab("/loads")
    expect shown(office, ".stats dd") == ["0", "0 L", "0"] and office.count(css(".tile")) == 0
    office.click("Yoff")
    office.click("Put Awa back")
    expect shown(office, ".share") == ["30,000 F"]
  })
}

test "nobody is told that they're over their limit when they aren't" with scenarios {
  play(() => {
    (operator, awa) = (operator_with_truck(), asking("awa", 6_000, limit: 30_000))
    expect operator.send(Server.setting_aside.set_aside(request_of(awa).id, :over_limit)) fails e
      and e.message.contains("isn't over its limit")
  })
}

test "a household can't set a neighbor aside, and nobody can once it's confirmed" with scenarios {
  play(() => {
    (operator, awa, binta) = (operator_with_truck(), asking("awa", 6_000), asking("binta", 2_000))
    id = request_of(awa).id
    call = each(Server.setting_aside.set_aside(id, :unreachable), Server.setting_aside.put_back(id))
    expect binta.send(call) fails e and e.kind is :forbidden
    _ = confirm_first(operator)
    expect operator.send(call) fails e and e.message == "That request has been confirmed."
  })
}

test "withdrawing a request that's set aside changes no share, so needs no review" with scenarios {
  play(() => {
    (operator, awa, binta) = (operator_with_truck(), asking("awa", 6_000), asking("binta", 2_000))
    operator.send(Server.setting_aside.set_aside(request_of(binta).id, :unreachable))
    withdraw_request(binta)
    _ = confirm_first(operator)
    expect confirmed_share(awa) == 30_000
  })
}

test "disabling an account takes its request out of the loads" with scenarios {
  play(() => {
    (operator, _, (binta, binta_id)) =
      (operator_with_truck(), asking("awa", 6_000), invited("binta"))
    ask(binta, "binta", 2_000)
    operator.send(Server.people.set_disabled(binta_id, true))
    expect first_quote(operator).shares.map(it => it.liters) == [6_000]
  })
}

test "a disabled account's request can't be put back until the account is enabled" with scenarios {
  play(() => {
    (operator, (binta, binta_id)) = (operator_with_truck(), invited("binta"))
    ask(binta, "binta", 2_000)
    putting_back = Server.setting_aside.put_back(request_of(binta).id)
    operator.send(Server.people.set_disabled(binta_id, true))
    expect operator.send(putting_back) fails e and e.message.contains("account is disabled")
    expect operator.send(Server.board.one(:yoff)).loads.is_empty()

    // Enabling the account doesn't put the request back by itself.
    operator.send(Server.people.set_disabled(binta_id, false))
    expect operator.send(Server.board.one(:yoff)).loads.is_empty()
    operator.send(putting_back)
    _ = confirm_first(operator)
    expect confirmed_share(signed_in("binta")) == 30_000
  })
}

test "a household can rejoin without changing anything" with scenarios, test_tabs {
  play(() => {
    (operator, awa) = (operator_with_truck(), asking("awa", 6_000))
    operator.send(Server.setting_aside.set_aside(request_of(awa).id, :unreachable))
    home = awa.open_tab("/")
    home.click("Rejoin the line")
    home.click("Save")
    expect shown(home, ".amount") == ["30,000 F"]
  })
}

// ## Coming back

// Cheikh is set aside from a load in which his share was 6,000 F. Returns the operator and him.
fn cheikh_aside(reason: Reason) -> (TestClient, TestClient) {
  (operator, _, _) = (operator_with_truck(), asking("Awa", 4_000), asking("Binta", 4_000))
  cheikh = asking("Cheikh", 2_000, limit: if reason is :over_limit { 1 } else { 30_000 })
  operator.send(Server.setting_aside.set_aside(request_of(cheikh).id, reason))
  (operator, cheikh)
}

fn first_shares(operator: TestClient) -> List<Int> {
  first_quote(operator).shares.map(it => it.share)
}

test "a request that's sent again unchanged doesn't hold up its neighbors again" with scenarios {
  play(() => {
    (operator, cheikh) = cheikh_aside(each(:over_limit, :unreachable, :out_of_area))
    change_request(cheikh)
    expect first_shares(operator) == [15_000, 15_000]
    _ = confirm_first(operator)
  })
}
