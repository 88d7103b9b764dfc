// Proves that nothing that a household can ask or do gives away a neighbor's limit, address or
// phone number, even by a refusal, and that an operator isn't shown a limit. Nothing calls these.
// Each makes one call in two worlds that differ only in someone else's secrets, and claims that the
// two outcomes are the same.
import calls { Edit }
import server/backend { Staff, Tx, User }
import server/private_rows { Private }
import ../share/neighborhoods { Neighborhood }
import ../share/units { Francs, Liters }
import ./access
import ./account
import ./board
import ./history
import ./lines
import ./requests
import ./requests { Details }
import ./standing
import ./state { Contact, State }
import ./suggestions
import ./trips

// Other secrets for the request that has this id.
pub data Swap { id: Text, limit: Francs, contact: Contact }

// The user's own secrets stay as they are.
fn other_world(db: State, user: User, swap: Swap) -> State {
  var other = copy db
  if db.limits.get(swap.id) is some(stored) and stored.owner != user.id {
    other.limits.put(swap.id, Private(stored.owner, swap.limit))
  }

  if db.contacts.get(swap.id) is some(stored) and stored.owner != user.id {
    other.contacts.put(swap.id, Private(stored.owner, swap.contact))
  }

  other
}

type Outcome<T, E> = replied(T) | refused(E)

fn outcome<T, E>(ask: fn() -> T fails E) -> Outcome<T, E> {
  :replied(ask() catch failure { return :refused(failure) })
}

// ## Queries

pub fn request_keeps_secrets(db: State, user: User, swap: Swap) -> ProofOnly<Bool> fails nothing {
  claim result

  other = other_world(db, user, swap)
  here = outcome(() => requests.mine(user, db))
  there = outcome(() => requests.mine(user, other))
  proof_only(identical(here, there))
}

pub fn history_keeps_secrets(db: State, user: User, swap: Swap) -> ProofOnly<Bool> fails nothing {
  claim result

  other = other_world(db, user, swap)
  here = (outcome(() => history.mine(user, db)), outcome(() => history.last_request(user, db)))
  there =
    (outcome(() => history.mine(user, other)), outcome(() => history.last_request(user, other)))
  proof_only(identical(here, there))
}

pub fn preview_keeps_secrets(
  db: State,
  user: User,
  swap: Swap,
  neighborhood: Neighborhood,
  liters: Liters,
) -> ProofOnly<Bool> fails nothing {
  claim result

  other = other_world(db, user, swap)
  here = outcome(() => standing.preview(user, db, neighborhood, liters))
  there = outcome(() => standing.preview(user, other, neighborhood, liters))
  proof_only(identical(here, there))
}

pub fn profile_keeps_secrets(db: State, user: User, swap: Swap) -> ProofOnly<Bool> fails nothing {
  claim result

  other = other_world(db, user, swap)
  here = outcome(() => account.me(user, db))
  there = outcome(() => account.me(user, other))
  proof_only(identical(here, there))
}

// ## Mutations

// A mutation mustn't copy a secret to where a later call could read it. So the worlds have to end
// as they began: the same, but for the secrets of one request that isn't the user's.
spec fn differ_only_in_secrets(db: State, other: State, user: User, swap: Swap) -> Bool {
  identical(State { ..db, limits: other.limits, contacts: other.contacts }, other)
    and every id: Text {
      look_alike(db.limits.row(id), other.limits.row(id), user, id == swap.id)
        and look_alike(db.contacts.row(id), other.contacts.row(id), user, id == swap.id)
    }
}

spec fn look_alike<T>(row: Private<T>?, other: Private<T>?, user: User, is_swapped: Bool) -> Bool {
  identical(row, other) or (is_swapped and row?.owner == other?.owner and row?.owner != user.id)
}

pub fn adding_keeps_secrets(
  edit db: State,
  edit tx: Tx,
  user: User,
  swap: Swap,
  neighborhood: Neighborhood,
  details: Details,
) -> ProofOnly<Bool> fails nothing {
  claim result

  var other = other_world(db, user, swap), other_tx = copy tx
  here = outcome(() => requests.add(user, edit db, edit tx, neighborhood, details))

  // allow(lost-edit): the other world is only there to be compared.
  there = outcome(() => requests.add(user, edit other, edit other_tx, neighborhood, details))

  // These only make the proof quicker.
  prove identical(here, there) and identical(tx, other_tx)
  prove differ_only_in_secrets(db, other, user, swap)
  proof_only(
    identical(here, there)
      and identical(tx, other_tx)
      and differ_only_in_secrets(db, other, user, swap)
  )
}

pub fn changing_keeps_secrets(
  edit db: State,
  user: User,
  swap: Swap,
  id: Text,
  change: Edit<Details>,
) -> ProofOnly<Bool> fails nothing {
  claim result

  var other = other_world(db, user, swap)
  here = outcome(() => requests.change(user, edit db, id, change))

  // allow(lost-edit): the other world is only there to be compared.
  there = outcome(() => requests.change(user, edit other, id, change))
  proof_only(identical(here, there) and differ_only_in_secrets(db, other, user, swap))
}

pub fn withdrawing_keeps_secrets(
  edit db: State,
  user: User,
  swap: Swap,
  id: Text,
) -> ProofOnly<Bool> fails nothing {
  claim result

  var other = other_world(db, user, swap)
  here = outcome(() => requests.withdraw(user, edit db, id))

  // allow(lost-edit): the other world is only there to be compared.
  there = outcome(() => requests.withdraw(user, edit other, id))

  // The proof has to take the two tables that hold no secrets one at a time.
  prove identical(db.requests, other.requests)
  prove identical(db.reviews, other.reviews)
  proof_only(identical(here, there) and differ_only_in_secrets(db, other, user, swap))
}

// ## Operators

fn with_limit(db: State, id: Str, limit: Francs) -> State {
  var other = copy db
  if db.limits.get(id) is some(stored) { other.limits.put(id, Private(stored.owner, limit)) }
  other
}

// Two limits look the same to an operator if both cover the household's share, or neither does,
// unless the neighborhood is stuck and they lead to different suggestions.
pub fn board_hides_limits(
  db: State,
  staff: Staff,
  neighborhood: Neighborhood,
  id: Text,
  limit: Francs,
) -> ProofOnly<Bool> fails nothing {
  claim result

  other = with_limit(db, id, limit)
  is_alike = lines.loads_in(db, neighborhood).all(load => {
    load.parts.all(
      part => access.can_afford(db, staff, part) == access.can_afford(other, staff, part)
    )
  })

  (search, other_search) =
    (suggestions.search_in(db, neighborhood), suggestions.search_in(other, neighborhood))
  has_same_advice = search is :not_stuck or search == other_search
  prove lines.line_in(db, neighborhood) == lines.line_in(other, neighborhood)
  prove lines.loads_in(db, neighborhood) == lines.loads_in(other, neighborhood)
  prove if is_alike and has_same_advice { identical(search, other_search) }
  if is_alike and has_same_advice {
    proof board.limits_only_show_as_verdicts(db, other, staff, neighborhood)
  }

  here = outcome(() => board.one(staff, db, neighborhood))
  there = outcome(() => board.one(staff, other, neighborhood))
  proof_only(not (is_alike and has_same_advice) or identical(here, there))
}

pub fn sheet_hides_limits(
  db: State,
  staff: Staff,
  trip_id: Text,
  id: Text,
  limit: Francs,
) -> ProofOnly<Bool> fails nothing {
  claim result

  other = with_limit(db, id, limit)
  here = outcome(() => trips.sheet(staff, db, trip_id))
  there = outcome(() => trips.sheet(staff, other, trip_id))
  proof_only(identical(here, there))
}
