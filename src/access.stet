// Who may see and do what. Queries and mutations get private rows from these functions, and don't
// test the user themselves. Only the store's rules open one for themselves, and main.stet says who
// may call which of these. An export that takes `Staff` is for operators.
import calls
import server/backend { Staff, Tx, User }
import server/members { Members }
import server/private_rows { Private }
import ../share/units { Francs }
import ./roles { Role }
import ./shares { Part, Tank }
import ./state { Contact, Request, State }

// `user.role` is from when the call began, and an admin may have promoted them since.
pub fn check_is_household(tx: Tx, user: User) {
  if not is_household(tx, user.id) {
    fail calls.forbidden("An operator's account can't make a request.")
  }
}

pub fn is_household(tx: Tx, account_id: Str) -> Bool {
  (tx.members.get(account_id)?.role else 0) < Role.operator.rank()
}

// Someone who can't sign in can't withdraw either, and would be booked on a trip unawares.
pub fn is_disabled(accounts: Members, request: Request) -> Bool {
  accounts.get(request.household_id)?.disabled == true
}

// The user's unfinished request, with its id.
pub fn open_request(db: State, user: User) -> (Text, Request)? {
  db.requests.find(it => it.open, user.id)
}

// All of the user's requests, oldest first, with their ids.
pub fn own_requests(db: State, user: User) -> List<(Text, Request)> {
  db.requests.all_with_key(it => it.household, user.id).to_list()
}

// Someone else's request gets the same answer as one that doesn't exist.
pub fn own_request(db: State, user: User, id: Str) -> Request {
  if db.requests.get(id) is some(request) and request.household_id == user.id { return request }
  fail calls.not_found("That request has been withdrawn.")
}

// Opens a limit or a contact for the household that it belongs to.
pub fn own<T: Copy + Owned>(user: User, stored: Private<T>?) -> T {
  claim if succeeds { stored?.owner == user.id }

  row = stored else fail calls.not_found()
  row.read(private_rows.read_as(user.id)) else fail calls.not_found()
}

// Opens anyone's limit, so it's only for `can_afford` and the search for a suggestion. An operator
// learns of a limit from those two answers, and is never given the amount.
pub fn limit_of(db: State, tank: Tank) -> Francs? {
  stored = try db.limits.get(tank.request_id)
  try stored.read(private_rows.read_as(stored.owner))
}

pub fn is_within_limit(db: State, part: Part) -> Bool {
  limit_of(db, part.tank) is some(limit) and part.share <= limit
}

// An export asks by this, which takes an operator. The search can't, since the rules run it too.
pub fn can_afford(db: State, _: Staff, part: Part) -> Bool { is_within_limit(db, part) }

// An operator has to be able to find each house, and to call ahead.
pub fn contact_for(db: State, _: Staff, request_id: Str) -> Contact {
  stored = db.contacts.get(request_id) else panic("every request has a contact")
  stored.read(private_rows.read_as(stored.owner)) else panic("that's its owner's reader")
}
