// The operator takes a request out of the loads, so that it can't hold up its neighbors. It keeps
// its place in line for when it comes back.
import calls
import server/backend { Staff, Tx }
import ../share/reasons { Reason, reasons_to_choose }
import ./access
import ./lines
import ./shares { Part, Tank }
import ./state { Request, Stage, State }

export mutation set_aside(staff: Staff, edit db: State, id: Text, reason: Reason) {
  claim if reason is :account_disabled { fails }

  if not reasons_to_choose.has(reason) { fail calls.invalid("That reason can't be chosen.") }

  request = unconfirmed_request(db, id)
  if reason is :over_limit and not is_over_limit(db, staff, id, request) {
    fail calls.invalid("This household's share isn't over its limit.")
  }

  db.requests.put(id, Request { ..request, stage: :set_aside(reason) })
}

export mutation put_back(_: Staff, edit db: State, edit tx: Tx, id: Text) {
  request = unconfirmed_request(db, id)
  if access.is_disabled(tx.members, request) {
    fail calls.invalid("This household's account is disabled. Enable it first, under People.")
  }

  db.requests.put(id, Request { ..request, stage: :waiting })
}

// The request stays aside for the same reason, and its household may ask again.
export mutation decline(_: Staff, edit db: State, id: Text) {
  claim succeeds == ((old db).requests.row(id)?.stage is some(:asking_back(_)))
  claim if succeeds {
    (old db).requests.row(id)?.aside_reason() is some(reason)
      and db.requests.row(id)?.stage == Stage.set_aside(reason)
  }

  request = unconfirmed_request(db, id)
  :asking_back(reason) =
    request.stage else fail calls.invalid("This household is no longer asking to come back.")
  db.requests.put(id, Request { ..request, stage: :set_aside(reason) })
}

// Takes an account that has just been disabled out of the loads.
pub fn set_aside_disabled(_: Staff, edit db: State, household_id: Str) {
  (id, request) = db.requests.find(it => it.open, household_id) else return
  if request.stage is :waiting {
    db.requests.put(id, Request { ..request, stage: :set_aside(:account_disabled) })
  }
}

fn unconfirmed_request(db: State, id: Str) -> Request {
  request = db.requests.get(id) else fail calls.not_found("That request has been withdrawn.")
  if request.trip_id() is not none { fail calls.invalid("That request has been confirmed.") }
  request
}

// A request that's in no load has no share to be over its limit.
fn is_over_limit(db: State, staff: Staff, id: Str, request: Request) -> Bool {
  share = lines.share_of(db, request.neighborhood, id) else return false
  tank = Tank { request_id: id, liters: request.liters }
  not access.can_afford(db, staff, Part { tank, share })
}
