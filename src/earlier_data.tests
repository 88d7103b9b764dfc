// earlier_data/ is a data folder from the release before anyone could ask to come back. In it, Awa
// and Binta wait in Yoff with 4,000 liters each, Binta has been made an operator, and Cheikh, with
// 2,000 liters, is set aside because the truck can't get there.
import server/scenarios { kill, start_build, wait, write_file }
import ./account { signed_in }
import ./board
import ./confirming { first_quote }
import ./main { play }
import ./people { id_of }
import ./requests { change_request, request_of }

const earlier_data = embed "earlier_data/"

fn start_on_earlier_data() {
  kill()
  for (name, bytes) in earlier_data { write_file("data/{name}", bytes) }

  start_build(1, [])

  // Every scene numbers its idempotency keys in the same way, so the saved ones have to expire.
  wait(25h)
}

test "a request that an earlier release set aside keeps its reason, and isn't asking to come back"
    with scenarios {
  play(() => {
    start_on_earlier_data()
    (operator, cheikh) = (signed_in("admin"), signed_in("Cheikh"))
    expect request_of(cheikh).standing is :set_aside(:out_of_area)
    expect operator.send(Server.board.one(:yoff)).set_aside is [aside]
      and aside.reason is :out_of_area
      and not aside.is_asking
    expect operator.send(Server.board.with_asking()).is_empty()

    change_request(cheikh)
    expect operator.send(Server.board.with_asking()) == [:yoff]
  })
}

test "someone whom an earlier release promoted keeps role and request, and can be given any role"
    with scenarios {
  play(() => {
    start_on_earlier_data()
    (admin, binta) = (signed_in("admin"), signed_in("Binta"))
    expect binta.send(Server.account.me()).role is :operator
    change_request(binta, liters: 6_000)
    expect first_quote(admin).shares.map(it => it.share) == [12_000, 18_000]

    id = id_of(admin, "Binta")
    admin.send(Server.people.set_role(id, :admin))
    admin.send(Server.people.set_role(id, :operator))
    admin.send(Server.people.set_role(id, :household))
    expect admin.send(Server.people.set_role(id, :operator)) fails e and e.kind is :invalid
  })
}
