import test_tabs { css }
import server/scenarios { becomes_true, kill, start }
import ./main { play }
import ./helpers/households { ask, asking, change_request, confirmed_share, withdraw_request }
import ./helpers/operating {
  board_page, confirm_first, finish_review, operator_with_truck, put_household_back,
  set_household_aside,
}
import ./helpers/screens { shown }

test "after a withdrawal, nothing is confirmed until an operator reviews it, even after a restart"
    with scenarios {
  play(() => {
    (operator, awa, binta) = (operator_with_truck(), asking("awa", 6_000), asking("binta", 2_000))
    withdraw_request(binta)
    kill()
    start([])
    expect confirm_first(operator) fails e and e.message.contains("Review the new shares")
    expect finish_review(awa, board_page(operator).review) fails e and e.kind is :forbidden

    finish_review(operator, board_page(operator).review)
    _ = confirm_first(operator)
    expect confirmed_share(awa) == 30_000
  })
}

test "a review doesn't cover a withdrawal that the operator hasn't seen" with scenarios {
  play(() => {
    (operator, _) = (operator_with_truck(), asking("awa", 6_000))
    (binta, coumba) = (asking("binta", 2_000), asking("coumba", 1_000))
    withdraw_request(binta)
    seen = board_page(operator).review
    withdraw_request(coumba)
    expect finish_review(operator, seen) fails e and e.message.contains("changed again")
    expect board_page(operator).review?.withdrawn == ["binta", "coumba"]
  })
}

test "a review doesn't let through a share that has gone over its limit" with scenarios {
  play(() => {
    (operator, _) = (operator_with_truck(), asking("awa", 6_000, limit: 22_500))
    withdraw_request(asking("binta", 2_000))
    finish_review(operator, board_page(operator).review)
    expect confirm_first(operator) fails e and e.message.contains("can't afford")
  })
}

test "there's nothing to review in another neighborhood, or once everyone has left" with scenarios {
  play(() => {
    (operator, awa, binta) = (operator_with_truck(), asking("awa", 6_000), asking("binta", 2_000))
    _ = asking("omar", 1_000, neighborhood: :ngor)
    withdraw_request(asking("pape", 1_000, neighborhood: :ngor))
    expect board_page(operator).review is none

    withdraw_request(awa)
    withdraw_request(binta)
    ask(awa, "awa", 6_000)
    expect board_page(operator).review is none
  })
}

test "a review doesn't outlast the last request, even one that was set aside" with scenarios {
  play(() => {
    (operator, awa, binta) = (operator_with_truck(), asking("awa", 6_000), asking("binta", 2_000))
    withdraw_request(awa)
    set_household_aside(operator, binta, :unreachable)
    withdraw_request(binta)

    _ = asking("coumba", 1_000)
    expect board_page(operator).review is none
  })
}

test "a review stays due while those who were waiting are set aside" with scenarios, test_tabs {
  play(() => {
    (operator, awa) = (operator_with_truck(), asking("Awa", 4_000))
    (binta, coumba) = (asking("Binta", 4_000), asking("Coumba", 1_000))
    set_household_aside(operator, coumba, :unreachable)
    withdraw_request(binta)
    set_household_aside(operator, awa, :unreachable)
    withdraw_request(coumba)
    put_household_back(operator, awa)

    office = operator.open_tab("/loads/yoff")
    expect shown(office, ".share") == ["30,000 F"]
    expect shown(office, ".review strong") == ["Binta has withdrawn."]
    expect confirm_first(operator) fails e and e.message.contains("Review the new shares")
    office.click("I've reviewed the new shares")
    _ = confirm_first(operator)
    expect confirmed_share(awa) == 30_000
  })
}

test "a review ends by itself only when nobody is waiting or set aside" with scenarios {
  play(() => {
    (operator, awa) = (operator_with_truck(), asking("Awa", 4_000))
    (binta, coumba) = (asking("Binta", 4_000), asking("Coumba", 1_000))
    set_household_aside(operator, coumba, :unreachable)
    if each(false, true) { change_request(coumba) }  // She's still aside if she asks to come back.
    withdraw_request(binta)
    withdraw_request(awa)
    expect board_page(operator).review?.withdrawn == ["Binta", "Awa"]

    withdraw_request(coumba)
    expect board_page(operator).review is none
    moussa = asking("Moussa", 5_000)
    _ = confirm_first(operator)
    expect confirmed_share(moussa) == 30_000
  })
}

test "no review falls due when a withdrawal leaves only those who are set aside" with scenarios {
  play(() => {
    (operator, awa, binta) = (operator_with_truck(), asking("Awa", 4_000), asking("Binta", 4_000))
    set_household_aside(operator, binta, :unreachable)
    withdraw_request(awa)
    expect board_page(operator).review is none
  })
}

test "a review names a household once, and not one that was set aside, and keeps its first shares"
    with scenarios, test_tabs {
  play(() => {
    (operator, _) = (operator_with_truck(), asking("Awa", 4_000))
    (binta, coumba) = (asking("Binta", 4_000), asking("Coumba", 1_000))
    set_household_aside(operator, coumba, :unreachable)
    withdraw_request(binta)
    ask(binta, "Binta", 2_000)
    withdraw_request(binta)
    withdraw_request(coumba)

    office = operator.open_tab("/loads/yoff")
    expect shown(office, ".review strong") == ["Binta has withdrawn."]
    expect shown(office, ".share, .earlier") == ["30,000 F", "was 15,000 F"]
  })
}

test "the operator is shown who withdrew, and each share before and after"
    with scenarios, test_tabs {
  play(() => {
    (operator, awa) = (operator_with_truck(), asking("Awa", 4_000))
    (binta, coumba, _) = (asking("Binta", 5_000), asking("Coumba", 1_000), asking("Diarra", 2_000))
    office = operator.open_tab("/loads")
    withdraw_request(binta)
    withdraw_request(coumba)
    expect becomes_true(15s, () => shown(office, ".tile .badge") == ["Shares to review"])
    expect shown(office, ".stats dd")[2] == "0"

    // Diarra had a load to herself, and now takes some of the room that was left.
    office.click("Yoff")
    expect shown(office, ".review strong") == ["Binta and Coumba have withdrawn."]
    expect shown(office, ".share") == ["20,000 F", "10,000 F"]
    expect shown(office, ".earlier") == ["was 12,000 F", "was 30,000 F"]
    expect office.is_disabled("Confirm load 1")

    office.click("I've reviewed the new shares")
    expect office.count(css(".earlier")) == 0
    office.click("Confirm load 1")
    expect confirmed_share(awa) == 20_000
  })
}
