// Each folder in earlier_data/ was saved by an earlier release's own server.
import test_tabs
import server/scenarios { kill, start_build, wait, write_file }
import ./account
import ./board
import ./main { play }
import ./people
import ./truck
import ./helpers/accounts { id_of, signed_in }
import ./helpers/households { booked_day, change_request, request_of, withdraw_request }
import ./helpers/operating { board_page, confirm_quote, first_quote, march }
import ./helpers/screens { one_number_only, shown }
import ./helpers/suggesting { advice, awa_and_coumba, confirm_suggestion, counts }

// This is from before anyone could ask to come back. In it, Awa and Binta wait in Yoff with 4,000
// liters each, Binta has been made an operator, and Cheikh, with 2,000 liters, is set aside because
// the truck can't get there.
const data_before_asking_back = embed "earlier_data/before_asking_back/"

// In this, Awa, Binta and Coumba are stuck in Yoff, and Dame, who asked after them, is booked for
// March 5. Fatou's account was disabled and then enabled. Omar and Cheikh are set aside too.
const data_before_suggestions = embed "earlier_data/before_suggestions/"

// In this, Awa and Binta wait in Yoff with 4,000 and 7,000 liters. Both of them, and the truck,
// have `two_numbers` as their phone number.
const data_with_long_numbers = embed "earlier_data/with_long_numbers/"
const two_numbers = "771234567 - 781234567"

fn start_on(folder: [(Str, [u8])]) {
  kill()
  for (name, bytes) in folder { write_file("data/{name}", bytes) }

  start_build(1, [])

  // Every scene numbers its idempotency keys in the same way, so the saved ones have to expire.
  wait(25h)
}

test "a request that an earlier release set aside keeps its reason, and isn't asking to come back"
    with scenarios {
  play(() => {
    start_on(data_before_asking_back)
    (operator, cheikh) = (signed_in("admin"), signed_in("Cheikh"))
    expect request_of(cheikh).standing is :set_aside(:out_of_area)
    expect board_page(operator).set_aside is [aside]
      and aside.reason is :out_of_area
      and not aside.is_asking
    expect operator.send(Server.board.with_asking()).is_empty()

    change_request(cheikh)
    expect operator.send(Server.board.with_asking()) == [:yoff]
  })
}

test "someone whom an earlier release promoted keeps role and request, and can be given any role"
    with scenarios {
  play(() => {
    start_on(data_before_asking_back)
    (admin, binta) = (signed_in("admin"), signed_in("Binta"))
    expect binta.send(Server.account.me()).role is :operator
    change_request(binta, liters: 6_000)
    expect first_quote(admin).shares.map(it => it.share) == [12_000, 18_000]

    id = id_of(admin, "Binta")
    admin.send(Server.people.set_role(id, :admin))
    admin.send(Server.people.set_role(id, :operator))
    admin.send(Server.people.set_role(id, :household))
    expect admin.send(Server.people.set_role(id, :operator)) fails e and e.kind is :invalid
  })
}

test "data from before suggestions opens with the same reasons and trips" with scenarios {
  play(() => {
    start_on(data_before_suggestions)
    line = board_page(signed_in("admin"))
    expect line.set_aside.map(it => it.reason) == [:unreachable, :over_limit, :out_of_area]
    expect request_of(signed_in("Fatou")).standing is :set_aside(:unreachable)
    expect request_of(signed_in("Cheikh")).standing is :asking_back(:out_of_area)
    expect booked_day(signed_in("Dame")) == march(5)
  })
}

test "in data from before suggestions, nobody has been passed over until one is confirmed"
    with scenarios {
  play(() => {
    start_on(data_before_suggestions)
    operator = signed_in("admin")
    expect counts(operator) == "Awa 0, Binta 0, Coumba 0, Fatou 0, Omar 0, Cheikh 0"
    expect advice(operator) == awa_and_coumba
    _ = confirm_suggestion(operator)
    expect counts(operator) == "Binta 1, Fatou 0, Omar 0, Cheikh 0"
  })
}

test "a long number from an earlier release is shown as typed, and stops nothing but its own form"
    with scenarios, test_tabs {
  play(() => {
    start_on(data_with_long_numbers)
    (operator, binta) = (signed_in("admin"), signed_in("Binta"))
    expect shown(operator.open_tab("/loads/yoff"), ".phone") == List.filled(2, Text(two_numbers))
    _ = confirm_quote(operator, board_page(operator).loads[1].quote)
    home = binta.open_tab("/")
    expect shown(home, ".facts dd")[3] == two_numbers
    expect home.is_visible("Call the operator: {two_numbers}")
    withdraw_request(signed_in("Awa"))
  })
}

test "a household has to correct a long number when it next changes anything, and keeps its place"
    with scenarios, test_tabs {
  play(() => {
    start_on(data_with_long_numbers)
    awa = signed_in("Awa")
    (before, tab) = (request_of(awa), awa.open_tab("/"))
    tab.click("Change")
    tab.type("The most you can pay, in francs", "25000")
    tab.click("Save")
    expect request_of(awa) == before and shown(tab, ".field-error") == [Text(one_number_only)]

    tab.type("Phone number", "77 123 45 67")
    tab.click("Save")
    expect shown(tab, ".facts dd")[1..4] == ["25,000 F", "Villa Awa", "77 123 45 67"]
    expect first_quote(signed_in("admin")).shares.map(it => it.request_id) == [before.id]
  })
}

test "the operator has to correct a long number when they next save the truck, in French too"
    with scenarios, test_tabs {
  play(() => {
    start_on(data_with_long_numbers)
    operator = signed_in("admin")
    tab = operator.open_tab("/truck")
    expect tab.value("Your phone number") == two_numbers
    tab.type("Trip price in francs", "25000")
    tab.click("Français")
    tab.click("Enregistrer")
    expect operator.send(Server.truck.current())?.price == 30_000
    expect shown(tab, ".field-error") == ["Saisissez un seul numéro, de 15 chiffres au plus."]

    tab.type("Votre numéro de téléphone", "77 123 45 67")
    tab.click("Enregistrer")
    expect operator.send(Server.truck.current())?.price == 25_000
  })
}
