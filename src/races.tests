// Calls that touch the same rows at the same moment.
import calls { Edit, Seen }
import server/scenarios { Call, TestClient }
import ./account
import ./confirming
import ./main { play }
import ./people
import ./requests { Details }
import ./reviews
import ./setting_aside
import ./trips
import ./helpers/accounts { invited }
import ./helpers/households {
  ask, asking, change_request, confirmed_share, details_for, request_of, withdraw_request,
}
import ./helpers/operating {
  board_page, confirm_first, first_quote, march, operator_with_truck, seen_plan,
  set_household_aside,
}
import ./helpers/racing { is_accepted, race }

fn confirmation(operator: TestClient) -> Call {
  operator.new_call(Server.confirming.confirm(Seen.of(first_quote(operator)), march(2)))
}

test "a limit is lowered or its load is confirmed, and never both" with scenarios {
  play(() => {
    (operator, awa) = (operator_with_truck(), asking("awa", 6_000))
    request = request_of(awa)
    lower = Edit.of(request.details, Details { ..request.details, limit: 29_999 })
    accepted = race([
      awa.new_call(Server.requests.change(request.id, lower)),
      confirmation(operator),
    ]).map(is_accepted)
    expect accepted[0] != accepted[1]
    expect request_of(awa).details.limit == if accepted[0] { 29_999 } else { 30_000 }
    expect confirmed_share(awa) == if accepted[1] { some(30_000) } else { none }
  })
}

test "a review that races a second withdrawal doesn't cover it" with scenarios {
  play(() => {
    (operator, _, binta) = (operator_with_truck(), asking("awa", 6_000), asking("binta", 2_000))
    withdraw_request(asking("coumba", 1_000))
    seen = Seen.of(board_page(operator).review else panic("one is due"))
    accepted = race([
      binta.new_call(Server.requests.withdraw(request_of(binta).id)),
      operator.new_call(Server.reviews.finish(seen)),
    ]).map(is_accepted)

    expect accepted[0]
    still_due = board_page(operator).review?.withdrawn else []
    expect still_due.join(", ") == if accepted[1] { "binta" } else { "coumba, binta" }
  })
}

test "a trip is paid for or canceled, and never both" with scenarios {
  play(() => {
    (operator, awa) = (operator_with_truck(), asking("awa", 6_000))
    id = confirm_first(operator)
    accepted = race([
      operator.new_call(Server.trips.set_paid(request_of(awa).id, id, true)),
      operator.new_call(Server.trips.cancel(seen_plan(operator, id))),
    ]).map(is_accepted)

    expect accepted[0] != accepted[1]
    standing = request_of(awa).standing
    expect if accepted[0] {
      standing is :confirmed(booking) and booking.is_paid
    } else {
      standing is :waiting(_)
    }
  })
}

test "an account that's disabled as its request enters the line ends up out of it" with scenarios {
  play(() => {
    (operator, (awa, awa_id)) = (operator_with_truck(), invited("awa"))
    ask(awa, "awa", 6_000, limit: 1)
    request = request_of(awa)
    raised = Edit.of(request.details, details_for("awa", 6_000))
    set_household_aside(operator, awa, :over_limit)
    entering = match each("put back", "rejoins", "asks") {
      "put back" => operator.new_call(Server.setting_aside.put_back(request.id))
      "rejoins" => awa.new_call(Server.requests.change(request.id, raised))
      else => {
        withdraw_request(awa)
        awa.new_call(Server.requests.add(:yoff, request.details))
      }
    }

    expect is_accepted(
      race([operator.new_call(Server.people.set_disabled(awa_id, true)), entering])[0]
    )
    expect board_page(operator).loads.is_empty()
  })
}

test "a household asks or is promoted, and never both" with scenarios {
  play(() => {
    (admin, (awa, awa_id)) = (operator_with_truck(), invited("awa"))
    accepted = race([
      admin.new_call(Server.people.set_role(awa_id, :operator)),
      awa.new_call(Server.requests.add(:yoff, details_for("awa", 6_000))),
    ]).map(is_accepted)

    expect accepted[0] != accepted[1]
    expect (awa.send(Server.account.me()).role is :operator) == accepted[0]
    expect (awa.send(Server.requests.mine()) is not none) == accepted[1]
  })
}

test "a late decline doesn't undo a return" with scenarios {
  play(() => {
    (operator, awa) = (operator_with_truck(), asking("awa", 6_000, limit: 1))
    request = request_of(awa)
    set_household_aside(operator, awa, :over_limit)
    change_request(awa)
    raised = Edit.of(request.details, details_for("awa", 6_000))
    returning = match each("put back", "rejoins") {
      "put back" => operator.new_call(Server.setting_aside.put_back(request.id))
      else => awa.new_call(Server.requests.change(request.id, raised))
    }

    declining = operator.new_call(Server.setting_aside.decline(request.id))
    expect is_accepted(race([returning, declining])[0])
    expect request_of(awa).standing is :waiting(_)
  })
}
