// A neighborhood that's stuck, and the load that's suggested for it.
import server/scenarios { TestClient }
import ../board
import ../confirming { Quote }
import ./households { asking }
import ./operating { board_page, confirm_quote, march }

// Awa and Binta would pay 15,000 F each, and Coumba 30,000 F, so neither of their loads can go.
pub fn the_three() -> (TestClient, TestClient, TestClient) {
  (
    asking("Awa", 4_000, limit: 13_000),
    asking("Binta", 4_000, limit: 10_000),
    asking("Coumba", 5_500, limit: 18_000),
  )
}

// The `advice` for those three.
pub const awa_and_coumba = "Awa 12631, Coumba 17369, passing over [Binta]"

pub fn shares_in(load: board.Proposal) -> Text {
  load.members.map(it => "{it.household.name} {it.share}").join(", ")
}

// What the operator is advised in Yoff, in a few words.
pub fn advice(operator: TestClient) -> Text {
  match board_page(operator).advice {
    :not_stuck => "not stuck"
    :no_group => "no group"
    :suggested(load, passed_over) =>
      "{shares_in(load)}, passing over [{passed_over.map(it => it.name).join(", ")}]"
  }
}

pub fn suggested_quote(operator: TestClient) -> Quote {
  :suggested(load, _) = board_page(operator).advice else panic("there's none")
  load.quote
}

pub fn confirm_suggestion(operator: TestClient) -> Text {
  confirm_quote(operator, suggested_quote(operator), day: march(5))
}

// How often each unconfirmed request in Yoff has been passed over.
pub fn counts(operator: TestClient) -> Text {
  line = board_page(operator)
  in_loads = line.loads.flat_map(load => load.members.map(it => it.household))
  everyone = in_loads + line.unplaced + line.set_aside.map(it => it.household)
  everyone.map(it => "{it.name} {it.times_passed_over}").join(", ")
}
