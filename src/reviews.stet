// A withdrawal changes the neighbors' shares, so the operator has to review them before anything in
// that neighborhood can be confirmed.
import calls { Seen }
import server/backend { Staff }
import ../share/neighborhoods { Neighborhood }
import ./account
import ./confirming { Quote }
import ./lines
import ./state { Request, Review, State }

// What the operator agrees that they've looked at.
pub data NewShares { neighborhood: Neighborhood, withdrawn: List<Text>, quotes: List<Quote> }

// Removes an unconfirmed request. If anyone is left waiting there, that calls for a review. One
// that's already due stays while anyone is left, since those who are set aside may come back.
pub fn leave_line(edit db: State, id: Str, request: Request) {
  place = request.neighborhood
  var review = db.reviews.get(place.name) else Review { earlier_shares: shares_in(db, place) }
  db.requests.remove(id)
  if not db.has_anyone_left(place.name) { return db.reviews.remove(place.name) }
  if db.waiting_count(place.name) == 0 and not db.reviews.has(place.name) { return }

  // It was in no load, so no share has changed.
  if request.aside_reason() is not none { return }

  if not review.withdrawn_ids.has(request.household_id) {
    review.withdrawn_ids.push(request.household_id)
  }

  db.reviews.put(place.name, review)
}

fn shares_in(db: State, neighborhood: Neighborhood) -> Map<Text, Int> {
  parts = lines.loads_in(db, neighborhood).flat_map(load => load.parts)
  Map.of(parts, part => (part.tank.request_id, part.share))
}

pub fn pending(db: State, _: Staff, neighborhood: Neighborhood) -> NewShares? {
  review = try db.reviews.get(neighborhood.name)
  NewShares {
    neighborhood,
    withdrawn: review.withdrawn_ids.map(id => account.name_of(db, id)),
    quotes: lines.loads_in(db, neighborhood).map(load => Quote(neighborhood, load)),
  }
}

export mutation finish(staff: Staff, edit db: State, seen: Seen<NewShares>) {
  // A review only ends if the operator has seen the shares as they are now.
  claim every place: Neighborhood {
    if (old db).reviews.row(place.name) is not none and db.reviews.row(place.name) is none {
      seen.value.quotes == lines.loads_in(old db, place).map(load => Quote(place, load))
    }
  }

  neighborhood = seen.value.neighborhood
  current = pending(db, staff, neighborhood) else return
  if seen.value != current {
    fail calls.invalid("The shares have changed again. Look at them once more.")
  }

  db.reviews.remove(neighborhood.name)
}
