// A withdrawal changes the neighbors' shares, so the operator has to review them before anything in
// that neighborhood can be confirmed.
import calls { Seen }
import server/backend { Staff }
import ../share/neighborhoods { Neighborhood }
import ./account
import ./confirming { Quote }
import ./lines
import ./state { Request, Review, State }

// What the operator agrees that they've looked at.
pub data NewShares { neighborhood: Neighborhood, withdrawn: List<Text>, quotes: List<Quote> }

// A review starts when a household leaves a neighbor waiting, and then names each that leaves the
// line. Call this while the request is still there, so that the shares are the earlier ones.
pub fn note_withdrawal(edit db: State, request: Request) {
  // One that's set aside was in no load, so no share changes.
  if request.stage is not :waiting { return }

  (place, household_id) = (request.neighborhood, request.household_id)
  if db.reviews.get(place.name) is some(due) {
    if not due.withdrawn_ids.has(household_id) {
      db.reviews.put(place.name, Review {
        ..due,
        withdrawn_ids: due.withdrawn_ids + [household_id],
      })
    }
  } else if db.waiting_count(place.name) > 1 {
    earlier_shares = shares_in(db, place)
    db.reviews.put(place.name, Review { withdrawn_ids: [household_id], earlier_shares })
  }
}

// While anyone is left, only `finish` ends a review, since those who are set aside may come back.
pub fn end_if_nobody_is_left(edit db: State, neighborhood: Neighborhood) {
  if not db.has_anyone_left(neighborhood.name) { db.reviews.remove(neighborhood.name) }
}

fn shares_in(db: State, neighborhood: Neighborhood) -> Map<Text, Int> {
  parts = lines.loads_in(db, neighborhood).flat_map(load => load.parts)
  Map.of(parts, part => (part.tank.request_id, part.share))
}

pub fn pending(db: State, _: Staff, neighborhood: Neighborhood) -> NewShares? {
  review = try db.reviews.get(neighborhood.name)
  NewShares {
    neighborhood,
    withdrawn: review.withdrawn_ids.map(id => account.name_of(db, id)),
    quotes: lines.loads_in(db, neighborhood).map(load => Quote(neighborhood, load)),
  }
}

export mutation finish(staff: Staff, edit db: State, seen: Seen<NewShares>) {
  // A review only ends if the operator has seen the shares as they are now.
  claim every place: Neighborhood {
    if (old db).reviews.row(place.name) is not none and db.reviews.row(place.name) is none {
      seen.value.quotes == lines.loads_in(old db, place).map(load => Quote(place, load))
    }
  }

  neighborhood = seen.value.neighborhood
  current = pending(db, staff, neighborhood) else return
  if seen.value != current {
    fail calls.invalid("The shares have changed again. Look at them once more.")
  }

  db.reviews.remove(neighborhood.name)
}
