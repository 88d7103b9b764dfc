import test_tabs { css }
import server/scenarios { TestClient, becomes_true, kill, start }
import ./board
import ./main { play }
import ./setting_aside
import ./helpers/households {
  ask, asking, change_request, confirmed_share, request_of, withdraw_request,
}
import ./helpers/operating { confirm_first, finish_review, operator_with_truck }
import ./helpers/screens { shown }

fn new_shares(operator: TestClient) -> NewShares? { operator.send(Server.board.one(:yoff)).review }

test "after a withdrawal, nothing is confirmed until an operator reviews it, even after a restart"
    with scenarios {
  play(() => {
    (operator, awa, binta) = (operator_with_truck(), asking("awa", 6_000), asking("binta", 2_000))
    withdraw_request(binta)
    kill()
    start([])
    expect confirm_first(operator) fails e and e.message.contains("Review the new shares")
    expect finish_review(awa, new_shares(operator)) fails e and e.kind is :forbidden

    finish_review(operator, new_shares(operator))
    _ = confirm_first(operator)
    expect confirmed_share(awa) == 30_000
  })
}

test "a review doesn't cover a withdrawal that the operator hasn't seen" with scenarios {
  play(() => {
    (operator, _) = (operator_with_truck(), asking("awa", 6_000))
    (binta, coumba) = (asking("binta", 2_000), asking("coumba", 1_000))
    withdraw_request(binta)
    seen = new_shares(operator)
    withdraw_request(coumba)
    expect finish_review(operator, seen) fails e and e.message.contains("changed again")
    expect new_shares(operator)?.withdrawn == ["binta", "coumba"]
  })
}

test "a review doesn't let through a share that has gone over its limit" with scenarios {
  play(() => {
    (operator, _) = (operator_with_truck(), asking("awa", 6_000, limit: 22_500))
    withdraw_request(asking("binta", 2_000))
    finish_review(operator, new_shares(operator))
    expect confirm_first(operator) fails e and e.message.contains("can't afford")
  })
}

test "there's nothing to review in another neighborhood, or once everyone has left" with scenarios {
  play(() => {
    (operator, awa, binta) = (operator_with_truck(), asking("awa", 6_000), asking("binta", 2_000))
    _ = asking("omar", 1_000, neighborhood: :ngor)
    withdraw_request(asking("pape", 1_000, neighborhood: :ngor))
    expect new_shares(operator) is none

    withdraw_request(awa)
    withdraw_request(binta)
    ask(awa, "awa", 6_000)
    expect new_shares(operator) is none
  })
}

test "a review doesn't outlast the last request, even one that was set aside" with scenarios {
  play(() => {
    (operator, awa, binta) = (operator_with_truck(), asking("awa", 6_000), asking("binta", 2_000))
    withdraw_request(awa)
    set_aside(operator, binta)
    withdraw_request(binta)

    _ = asking("coumba", 1_000)
    expect new_shares(operator) is none
  })
}

fn set_aside(operator: TestClient, household: TestClient) {
  operator.send(Server.setting_aside.set_aside(request_of(household).id, :unreachable))
}

test "a review stays due while those who were waiting are set aside" with scenarios, test_tabs {
  play(() => {
    (operator, awa) = (operator_with_truck(), asking("Awa", 4_000))
    (binta, coumba) = (asking("Binta", 4_000), asking("Coumba", 1_000))
    set_aside(operator, coumba)
    withdraw_request(binta)
    set_aside(operator, awa)
    withdraw_request(coumba)
    operator.send(Server.setting_aside.put_back(request_of(awa).id))

    office = operator.open_tab("/loads/yoff")
    expect shown(office, ".share") == ["30,000 F"]
    expect shown(office, ".review strong") == ["Binta has withdrawn."]
    expect confirm_first(operator) fails e and e.message.contains("Review the new shares")
    office.click("I've reviewed the new shares")
    _ = confirm_first(operator)
    expect confirmed_share(awa) == 30_000
  })
}

test "a review ends by itself only when nobody is waiting or set aside" with scenarios {
  play(() => {
    (operator, awa) = (operator_with_truck(), asking("Awa", 4_000))
    (binta, coumba) = (asking("Binta", 4_000), asking("Coumba", 1_000))
    set_aside(operator, coumba)
    if each(false, true) { change_request(coumba) }  // She's still aside if she asks to come back.
    withdraw_request(binta)
    withdraw_request(awa)
    expect new_shares(operator)?.withdrawn == ["Binta", "Awa"]

    withdraw_request(coumba)
    expect new_shares(operator) is none
    moussa = asking("Moussa", 5_000)
    _ = confirm_first(operator)
    expect confirmed_share(moussa) == 30_000
  })
}

test "no review falls due when a withdrawal leaves only those who are set aside" with scenarios {
  play(() => {
    (operator, awa, binta) = (operator_with_truck(), asking("Awa", 4_000), asking("Binta", 4_000))
    set_aside(operator, binta)
    withdraw_request(awa)
    expect new_shares(operator) is none
  })
}

test "the operator is shown who withdrew, and each share before and after"
    with scenarios, test_tabs {
  play(() => {
    (operator, awa) = (operator_with_truck(), asking("Awa", 4_000))
    (binta, coumba, _) = (asking("Binta", 5_000), asking("Coumba", 1_000), asking("Diarra", 2_000))
    office = operator.open_tab("/loads")
    withdraw_request(binta)
    withdraw_request(coumba)
    expect becomes_true(15s, () => shown(office, ".tile .badge") == ["Shares to review"])
    expect shown(office, ".stats dd")[2] == "0"

    // Diarra had a load to herself, and now takes some of the room that was left.
    office.click("Yoff")
    expect shown(office, ".review strong") == ["Binta and Coumba have withdrawn."]
    expect shown(office, ".share") == ["20,000 F", "10,000 F"]
    expect shown(office, ".earlier") == ["was 12,000 F", "was 30,000 F"]
    expect office.is_disabled("Confirm load 1")

    office.click("I've reviewed the new shares")
    expect office.count(css(".earlier")) == 0
    office.click("Confirm load 1")
    expect confirmed_share(awa) == 20_000
  })
}
