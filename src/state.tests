// These tests break each rule in `State.rules` on purpose. The mutations never do, so nothing else
// would notice if a rule were weakened or removed.

const sample_truck = Truck { capacity: 10_000, price: 30_000, phone: "77 000 00 00" }

// Returns the name of the rule that stops this edit, if any does. "moussa" is the operator.
fn broken_rule(before: State, user_id: Str, make_edit: fn(edit State)) -> Text? {
  role: Role = if user_id == "moussa" { :operator } else { :household }
  var after = copy before, tx = saved_state.fake_tx(user_id, Moment.epoch(), role.rank())
  make_edit(edit after)
  saved_state.run_rules(before, after, edit tx)
  tx.broken_rule.map(error => "{error.text()}")
}

test "only an operator can set someone else's name" {
  expect broken_rule(State {}, each("awa", "moussa"), db => db.names.put("awa", "Awa")) is none
  expect broken_rule(State {}, "binta", db => db.names.put("awa", "Awa"))
    == "only an operator can set someone else's name"
}

test "only an operator sets the truck" {
  expect broken_rule(State {}, "moussa", db => { db.truck = sample_truck }) is none
  expect broken_rule(State {}, "awa", db => { db.truck = sample_truck })
    == "only an operator sets the truck"
}
