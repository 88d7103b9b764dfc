// The ticket's cases, as the server answers them.
import server/scenarios { TestClient }
import ./board
import ./main { play }
import ./people { disable_and_enable }
import ./account { signed_in }
import ./requests { asking, change_request, request_of, withdraw_request }
import ./reviews { finish_review }
import ./setting_aside
import ./truck { operator_with_truck, set_truck }

// Awa and Binta would pay 15,000 F each, and Coumba 30,000 F, so neither of their loads can go.
pub fn the_three() -> (TestClient, TestClient, TestClient) {
  (
    asking("Awa", 4_000, limit: 13_000),
    asking("Binta", 4_000, limit: 10_000),
    asking("Coumba", 5_500, limit: 18_000),
  )
}

fn shares_in(load: board.Proposal) -> Text {
  load.members.map(it => "{it.household.name} {it.share}").join(", ")
}

// What the operator is advised in Yoff, in a few words.
pub fn advice(operator: TestClient) -> Text {
  match operator.send(Server.board.one(:yoff)).advice {
    :not_stuck => "not stuck"
    :no_group => "no group"
    :suggested(load, passed_over) =>
      "{shares_in(load)}, passing over [{passed_over.map(it => it.name).join(", ")}]"
  }
}

pub const awa_and_coumba = "Awa 12631, Coumba 17369, passing over [Binta]"

test "when no load can go, a group that can is suggested, and the loads stay as they are"
    with scenarios {
  play(() => {
    (operator, _) = (operator_with_truck(), the_three())
    expect advice(operator) == awa_and_coumba
    expect operator.send(Server.board.one(:yoff)).loads.map(shares_in)
      == ["Awa 15000, Binta 15000", "Coumba 30000"]
  })
}

test "a suggestion takes as many of the oldest as it can" with scenarios {
  play(() => {
    operator = operator_with_truck()
    _ = (asking("Awa", 3_000, limit: 12_000), asking("Binta", 4_000, limit: 10_000))
    _ = asking("Coumba", 5_000, limit: 19_000)
    for name in ["Dame", "Fatou"] { _ = asking(name, 2_000, limit: 6_000) }

    expect advice(operator) == "Awa 9000, Coumba 15000, Dame 6000, passing over [Binta]"
  })
}

test "there's no suggestion if no group works, or if a load is ready" with scenarios {
  play(() => {
    (operator, (_, _, coumba)) = (operator_with_truck(), the_three())
    change_request(coumba, limit: 17_368)
    expect advice(operator) == "no group"
    change_request(coumba, limit: 17_369)
    expect advice(operator) == awa_and_coumba
    change_request(coumba, limit: 30_000)
    expect advice(operator) == "not stuck"
  })
}

test "one household isn't a group, and a neighborhood with no loads isn't stuck" with scenarios {
  play(() => {
    operator = operator_with_truck()
    expect advice(operator) == "not stuck"
    _ = (asking("Awa", 4_000, limit: 30_000), asking("Binta", 4_000, limit: 10_000))
    expect advice(operator) == "no group"
    set_truck(operator, 3_999, 30_000)
    expect advice(operator) == "not stuck"
  })
}

test "a review holds the suggestion back until it's done" with scenarios {
  play(() => {
    (operator, _, dame) = (operator_with_truck(), the_three(), asking("Dame", 6_000, limit: 1))
    expect advice(operator) == awa_and_coumba
    withdraw_request(dame)
    expect advice(operator) == "not stuck"
    finish_review(operator, operator.send(Server.board.one(:yoff)).review)
    expect advice(operator) == awa_and_coumba
  })
}

test "a disabled account is no candidate until it's put back" with scenarios {
  play(() => {
    (operator, _) = (operator_with_truck(), the_three())
    disable_and_enable(operator, "Coumba")
    coumba = signed_in("Coumba")
    change_request(coumba)
    expect request_of(coumba).standing is :asking_back(:account_disabled)
    expect advice(operator) == "no group"
    operator.send(Server.setting_aside.put_back(request_of(coumba).id))
    expect advice(operator) == awa_and_coumba
  })
}

test "a request that's aside, too large or elsewhere wouldn't be passed over" with scenarios {
  play(() => {
    _ = (asking("Omar", 10_001), asking("Penda", 4_000, limit: 1, neighborhood: :ngor))
    (operator, cheikh, _) = (operator_with_truck(), asking("Cheikh", 500), the_three())
    operator.send(Server.setting_aside.set_aside(request_of(cheikh).id, :unreachable))
    expect advice(operator) == awa_and_coumba
  })
}
