import server/scenarios { kill, move_clock, start }
import ./main { play }
import ./helpers/accounts { joined }
import ./helpers/households { ask }
import ./helpers/operating { first_quote, operator_with_truck }

test "the line is in the order of asking, even if the clock goes back and the server restarts"
    with scenarios {
  play(() => {
    operator = operator_with_truck()
    (awa, binta, coumba) = (joined("awa"), joined("binta"), joined("coumba"))
    ask(coumba, "coumba", 2_000)
    move_clock(-2h)
    ask(awa, "awa", 3_000)
    kill()
    move_clock(-2h)
    start([])
    ask(binta, "binta", 1_000)
    expect first_quote(operator).shares.map(it => it.liters) == [2_000, 3_000, 1_000]
  })
}
