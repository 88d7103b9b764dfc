// A household makes, changes and withdraws its request.
import calls { Edit }
import time
import server/backend { Tx, User }
import server/private_rows { Private }
import ../share/neighborhoods { Neighborhood }
import ../share/units { Address, Francs, Liters, Phone }
import ./access
import ./reviews
import ./standing { Standing, standing_of }
import ./state { Contact, Request, State }

// What a household may change about its request.
pub data Details { liters: Liters, limit: Francs, address: Address, phone: Phone }

fn Details.contact(self) -> Contact { Contact { address: @address, phone: @phone } }

pub data OwnRequest {
  id: Text,
  neighborhood: Neighborhood,
  asked_at: Moment,
  details: Details,
  standing: Standing,
  canceled_day: time.Date?,
}

export query mine(user: User, db: State) -> OwnRequest? {
  claim if succeeds and result is some(own) {
    db.requests.row(own.id) is some(saved)
      and saved.household_id == user.id
      and own.standing.is_true_of(db, own.id, saved)
  }

  (id, request) = try access.open_request(db, user)
  details = saved_details(db, user, id, request)
  OwnRequest {
    id,
    neighborhood: request.neighborhood,
    asked_at: request.asked_at,
    details,
    standing: standing_of(db, id, request),
    canceled_day: request.canceled_day,
  }
}

export mutation add(
  user: User,
  edit db: State,
  edit tx: Tx,
  neighborhood: Neighborhood,
  details: Details,
) {
  access.check_is_household(user)
  if access.open_request(db, user) is not none { fail calls.invalid("You already have a request.") }

  check_fits(db, details.liters)
  id = tx.new_id()
  request = Request {
    household_id: user.id,
    neighborhood,
    liters: details.liters,
    asked_at: tx.now,
  }

  db.requests.insert(id, request)
  db.limits.insert(id, Private(user.id, details.limit))
  db.contacts.insert(id, Private(user.id, details.contact()))
}

// This also brings back a request that was set aside.
export mutation change(user: User, edit db: State, id: Text, change: Edit<Details>) -> Details {
  request = access.own_request(db, user, id)
  check_is_unconfirmed(request)
  details = change.over(saved_details(db, user, id, request))
  if details.liters != request.liters { check_fits(db, details.liters) }
  db.requests.put(id, Request { ..request, liters: details.liters, stage: :waiting })
  db.limits.put(id, Private(user.id, details.limit))
  db.contacts.put(id, Private(user.id, details.contact()))
  details
}

export mutation withdraw(user: User, edit db: State, id: Text) {
  request = access.own_request(db, user, id)
  check_is_unconfirmed(request)

  // Reading the secret rows shows that they're this household's to erase.
  _ = saved_details(db, user, id, request)
  if request.stage is :waiting {
    reviews.leave_line(edit db, id, request)
  } else {
    db.requests.remove(id)
  }

  db.limits.remove(id)
  db.contacts.remove(id)
}

fn check_is_unconfirmed(request: Request) {
  if request.trip_id() is not none {
    fail calls.invalid("Your trip has been confirmed. To change anything, call the operator.")
  }
}

fn check_fits(db: State, liters: Liters) {
  if db.truck is some(truck) and liters > truck.capacity {
    fail calls.invalid("The truck holds only \{capacity} liters.", field: "liters")
      .with_value("capacity", "{truck.capacity}")
  }
}

pub fn saved_details(db: State, user: User, id: Str, request: Request) -> Details {
  Contact { address, phone } = access.own(user, db.contacts.get(id))
  Details { liters: request.liters, limit: access.own(user, db.limits.get(id)), address, phone }
}
