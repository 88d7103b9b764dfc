// A household makes, changes and withdraws its request.
import calls { Edit }
import time
import server/backend { Tx, User }
import server/private_rows { Private }
import ../share/neighborhoods { Neighborhood }
import ../share/units { Address, Francs, Liters, Phone }
import ./access
import ./agreement
import ./lines
import ./needs { Need, need_in }
import ./phones
import ./reviews
import ./roles { Role }
import ./rules
import ./standing { Standing, standing_of }
import ./state { Contact, Request, Stage, State }

// What a household may change about its request. `phone` is as it was typed, or as it's saved.
pub data Details { liters: Liters, limit: Francs, address: Address, phone: Text }

fn Details.contact(self) -> Contact { Contact { address: @address, phone: phones.checked(@phone) } }

spec fn Details.with_plain_phone(self) -> Details {
  Details { ..self, phone: phones.plain(@phone) }
}

// The rules judge a share by the saved limit, so that has to be the one that the household gave.
spec fn is_saved_with(db: State, user: User, id: Text, details: Details) -> Bool {
  db.requests.row(id) is some(request)
    and request.household_id == user.id
    and request.liters == details.liters
    and identical(db.limits.row(id), some(Private(user.id, details.limit)))
    and Phone.of(details.phone) is some(phone)
    and identical(
      db.contacts.row(id),
      some(Private(user.id, Contact { address: details.address, phone })),
    )
}

spec fn fits(db: State, liters: Liters) -> Bool { liters <= (db.truck?.capacity else liters) }

pub data OwnRequest {
  id: Text,
  neighborhood: Neighborhood,
  asked_at: Moment,
  details: Details,
  standing: Standing,
  need: Need?,
  canceled_day: time.Date?,
  was_passed_over: Bool,
}

export query mine(user: User, db: State) -> OwnRequest? {
  claim if succeeds and result is some(own) {
    db.requests.row(own.id) is some(saved)
      and saved.household_id == user.id
      and saved.neighborhood == own.neighborhood
      and own.standing.is_true_of(db, own.id, saved)
      and own.was_passed_over == (saved.trip_id() is none and db.times_passed_over(own.id) > 0)
  }

  claim if succeeds and result is some(own) { is_saved_with(db, user, own.id, own.details) }
  claim if succeeds and result is some(own) and lines.loads_in(db, own.neighborhood) returns loads {
    own.need == need_in(loads, own.id, own.details.limit)
  }

  (id, request) = try access.open_request(db, user)
  details = saved_details(db, user, id, request)
  standing = standing_of(db, id, request)

  // Filling a long line is slow, so it's only done again for a household that needs a neighbor.
  need = if standing is :waiting(load) and load.own_share > details.limit {
    need_in(lines.loads_in(db, request.neighborhood), id, details.limit)
  } else {
    none
  }

  OwnRequest {
    id,
    neighborhood: request.neighborhood,
    asked_at: request.asked_at,
    details,
    standing,
    need,
    canceled_day: request.canceled_day,
    was_passed_over: request.trip_id() is none and db.times_passed_over(id) > 0,
  }
}

export mutation add(
  user: User,
  edit db: State,
  edit tx: Tx,
  neighborhood: Neighborhood,
  details: Details,
) {
  claim succeeds
    == (((old tx).members.get(user.id)?.role else 0) < Role.operator.rank()
      and access.open_request(old db, user) is none
      and fits(old db, details.liters)
      and phones.reads_as_one_number(details.phone))
  claim if succeeds {
    any id: Text {
      is_saved_with(db, user, id, details.with_plain_phone())
        and db.requests.row(id)?.stage == Stage.waiting
        and db.requests.row(id)?.neighborhood == neighborhood
    }
  }

  access.check_is_household(tx, user)
  if access.open_request(db, user) is not none { fail calls.invalid("You already have a request.") }

  check_fits(db, details.liters)
  contact = details.contact()
  id = tx.new_id()
  request = Request {
    household_id: user.id,
    neighborhood,
    liters: details.liters,
    asked_at: tx.now,
  }

  db.requests.insert(id, request)
  db.limits.insert(id, Private(user.id, details.limit))
  db.contacts.insert(id, Private(user.id, contact))
  prove rules.new_phones_have_7_to_15_digits(old db, db)  // The rule's proof needs this step.
}

// This is also how a request that's set aside is sent again.
export mutation change(user: User, edit db: State, id: Text, change: Edit<Details>) -> Details {
  claim if succeeds { is_saved_with(db, user, id, result) }
  claim if succeeds {
    match db.requests.row(id)?.stage {
      some(:waiting) => (old db).requests.row(id)?.aside_reason() is none | some(:over_limit)
      some(:asking_back(reason)) => (old db).requests.row(id)?.aside_reason() == reason
      else => false
    }
  }

  // A household can change its unconfirmed request to whatever it typed, if the tank fits and it
  // gave one phone number.
  claim if (old db).requests.row(id) is some(was)
      and was.household_id == user.id
      and was.trip_id() is none
      and saved_details(old db, user, id, was) returns saved
      and change.over(saved) returns typed
      and fits(old db, typed.liters)
      and phones.reads_as_one_number(typed.phone) {
    succeeds and result == typed.with_plain_phone()
  }

  request = access.own_request(db, user, id)
  check_is_unconfirmed(request)
  details = change.over(saved_details(db, user, id, request))
  if details.liters != request.liters { check_fits(db, details.liters) }
  contact = details.contact()

  db.limits.put(id, Private(user.id, details.limit))
  db.contacts.put(id, Private(user.id, contact))
  changed = Request { ..request, liters: details.liters }
  stage = stage_once_sent(db, user, id, changed)
  db.requests.put(id, Request { ..changed, stage })
  Details { ..details, phone: contact.phone }
}

// A request that's set aside rejoins if its limit was the trouble and now covers its share.
// Otherwise it asks to come back. This goes by the saved limit, which is the one the rules judge.
fn stage_once_sent(db: State, user: User, id: Str, request: Request) -> Stage {
  reason = request.aside_reason() else return :waiting
  may_rejoin = reason is :over_limit
    and share_if_back(db, id, request) is some(share)
    and share <= access.own(user, db.limits.get(id))
  if may_rejoin { :waiting } else { :asking_back(reason) }
}

// The share that it would have in its old place, or none if its tank doesn't fit the truck.
fn share_if_back(db: State, id: Str, request: Request) -> Int? {
  var trial = copy db

  // allow(lost-edit): this only tries the request in line, and mustn't save it.
  trial.requests.put(id, Request { ..request, stage: :waiting })
  lines.share_of(trial, request.neighborhood, id)
}

export mutation withdraw(user: User, edit db: State, id: Text) {
  claim if succeeds { db.requests.row(id) is none }

  // A household can always withdraw until its trip is confirmed.
  claim if agreement.is_valid(old db) and (old db).requests.row(id) is some(was) {
    succeeds == (was.household_id == user.id and was.trip_id() is none)
  }

  // A review that's due outlasts this if anyone who could be booked does. A new one only falls due
  // if it leaves the line, and a neighbor is still in that.
  claim if succeeds and (old db).requests.row(id) is some(was) {
    place = was.neighborhood.name
    (db.reviews.row(place) is not none)
      == if (old db).reviews.row(place) is not none {
        db.has_anyone_left(place)
      } else {
        was.stage is :waiting and db.waiting_count(place) > 0
      }
  }

  request = access.own_request(db, user, id)
  check_is_unconfirmed(request)

  // Reading the secret rows shows that they're this household's to erase.
  _ = saved_details(db, user, id, request)
  reviews.note_withdrawal(edit db, request)
  db.requests.remove(id)
  db.limits.remove(id)
  db.contacts.remove(id)
  reviews.end_if_nobody_is_left(edit db, request.neighborhood)
}

fn check_is_unconfirmed(request: Request) {
  if request.trip_id() is not none {
    fail calls.invalid("Your trip has been confirmed. To change anything, call the operator.")
  }
}

fn check_fits(db: State, liters: Liters) {
  if db.truck is some(truck) and liters > truck.capacity {
    fail calls.invalid("The truck holds only \{capacity} liters.", field: "liters")
      .with_value("capacity", "{truck.capacity}")
  }
}

pub fn saved_details(db: State, user: User, id: Str, request: Request) -> Details {
  Contact { address, phone } = access.own(user, db.contacts.get(id))
  Details { liters: request.liters, limit: access.own(user, db.limits.get(id)), address, phone }
}
