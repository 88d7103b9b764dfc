// Proves that no query that's open to households gives away a neighbor's limit, even by a refusal.
// Nothing calls these. Each asks twice, changes someone else's limit in between, and claims that
// the two answers are the same.
import server/backend { User }
import server/private_rows { Private }
import ../share/neighborhoods { Neighborhood }
import ../share/units { Francs, Liters }
import ./history
import ./requests
import ./standing
import ./state { State }

type Outcome<T, E> = replied(T) | refused(E)

fn outcome<T, E>(ask: fn() -> T fails E) -> Outcome<T, E> {
  :replied(ask() catch failure { return :refused(failure) })
}

fn change_a_neighbors_limit(edit db: State, user: User, id: Str, limit: Francs) {
  if db.limits.get(id) is some(stored) and stored.owner != user.id {
    db.limits.put(id, Private(stored.owner, limit))
  }
}

pub fn request_hides_limits(edit db: State, user: User, id: Str, limit: Francs) -> ProofOnly<Bool>
    fails nothing {
  claim result

  before = outcome(() => requests.mine(user, db))
  change_a_neighbors_limit(edit db, user, id, limit)
  after = outcome(() => requests.mine(user, db))
  proof_only(identical(before, after))
}

pub fn history_hides_limits(edit db: State, user: User, id: Str, limit: Francs) -> ProofOnly<Bool>
    fails nothing {
  claim result

  before = outcome(() => (history.mine(user, db), history.last_request(user, db)))
  change_a_neighbors_limit(edit db, user, id, limit)
  after = outcome(() => (history.mine(user, db), history.last_request(user, db)))
  proof_only(identical(before, after))
}

pub fn preview_hides_limits(
  edit db: State,
  user: User,
  id: Str,
  limit: Francs,
  neighborhood: Neighborhood,
  liters: Liters,
) -> ProofOnly<Bool> fails nothing {
  claim result

  before = outcome(() => standing.preview(user, db, neighborhood, liters))
  change_a_neighbors_limit(edit db, user, id, limit)
  after = outcome(() => standing.preview(user, db, neighborhood, liters))
  proof_only(identical(before, after))
}
