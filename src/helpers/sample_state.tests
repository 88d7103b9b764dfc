// A State that's built by hand, for tests that need one which no mutation would save.
import server/members
import server/private_rows { Private }
import server/saved_state
import ../../share/units { Francs, Liters }
import ../roles { Role }
import ../state { Contact, Request, State, Truck, database }

pub const sample_truck = Truck { capacity: 10_000, price: 30_000, phone: "77 000 00 00" }

// Awa and Binta are waiting in Yoff. Each request's id is its household's.
pub fn two_waiting() -> State {
  var db = State { truck: sample_truck }
  put_request(edit db, "awa", 4_000, limit: 20_000)
  put_request(edit db, "binta", 6_000, limit: 18_000)
  db
}

pub fn put_request(edit db: State, id: Str, liters: Liters, limit: Francs = 30_000) {
  db.requests.put(id, Request {
    household_id: id,
    neighborhood: :yoff,
    liters,
    asked_at: Moment.epoch(),
  })

  db.limits.put(id, Private(id, limit))
  db.contacts.put(id, Private(id, Contact { address: "By the mosque", phone: "77 111 11 11" }))
}

pub fn edit_request(edit db: State, id: Str, make_edit: fn(edit Request)) {
  expect db.requests.update(id, make_edit)
}

// Gives Binta's request to a new account, disables that, and returns the operator's transaction.
pub fn disable_binta(edit db: State) -> saved_state.Tx {
  var tx = saved_state.fake_tx("moussa", Moment.epoch(), Role.operator.rank())
  id = members.add_account(edit tx, "binta", members.no_password(), database).id
  members.disable(edit tx, id, members.allowed_by_app(), database)
  edit_request(edit db, "binta", request => { request.household_id = id })
  tx
}
