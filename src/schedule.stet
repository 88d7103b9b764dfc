// The operator's lists of trips.
import fields
import text_search
import time
import extra/data_table { Query, ServerPage }
import server/backend { Staff }
import ../share/neighborhoods { Neighborhood }
import ./state { State, Trip }

// `owed` is the part of the price that hasn't been paid.
pub data TripSummary {
  key id: Text,
  day: time.Date,
  neighborhood: Neighborhood,
  households: Int,
  liters: Int,
  price: Int,
  owed: Int,
}

pub TripSummary is fields.Fields

// The soonest comes first.
export query upcoming(_: Staff, db: State) -> List<TripSummary> {
  summaries(db, is_done: false).sorted_by(trip => trip.day)
}

export query finished(_: Staff, db: State, query: Query) -> ServerPage<TripSummary> {
  words = query.search_words()
  var found = summaries(db, is_done: true)
  found.retain(trip => words.all(word => text_search.contains(trip.neighborhood.label, word)))

  order = query.order("-day")
  if order.field == "owed" {
    found.sort_by(trip => trip.owed)
  } else {
    found.sort_by(trip => trip.day)
  }

  if order.is_descending { found.reverse() }
  query.page_of(found)
}

fn summaries(db: State, is_done: Bool = false) -> List<TripSummary> {
  db.trips.all_with_key(it => it.is_done, is_done).map(row => summary_of(row.key(), row.value()))
}

fn summary_of(id: Str, trip: Trip) -> TripSummary {
  unpaid = trip.load.parts.filter(part => not trip.paid_ids.has(part.tank.request_id))
  TripSummary {
    id,
    day: trip.day,
    neighborhood: trip.neighborhood,
    households: trip.load.parts.size,
    liters: trip.load.liters(),
    price: trip.load.price,
    owed: unpaid.sum(part => part.share),
  }
}
