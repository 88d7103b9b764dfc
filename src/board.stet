// The waiting requests and their loads, as the operator sees them.
part proofs/board

import fields
import server/backend { Staff }
import ../share/neighborhoods { Neighborhood }
import ../share/reasons { Reason }
import ./access
import ./account
import ./confirming { Quote }
import ./filling { Load }
import ./lines
import ./reviews { NewShares }
import ./state { State }
import ./suggestions
import ./suggestions { Search }

pub data Household {
  key request_id: Text,
  name: Text,
  address: Text,
  phone: Text,
  liters: Int,
  asked_at: Moment,
  times_passed_over: Int,  // It's 0 while the request is on a trip.
}

pub Household is fields.Fields

// The operator is told whether a household can afford its share, and not what its limit is.
// `earlier_share` is what it was before a withdrawal that they have yet to review.
pub data Member { household: Household, share: Int, earlier_share: Int?, can_afford: Bool }

pub Member is fields.Fields

// A load that hasn't been confirmed. It has at least one member, and the oldest is first.
pub data Proposal { quote: Quote, price: Int, members: List<Member> }

// If no load can go, the operator is offered one that can, or told that there's none.
pub type Advice = not_stuck | no_group | suggested(load: Proposal, passed_over: List<Household>)

pub data SetAside { household: Household, reason: Reason, is_asking: Bool }

pub data Line {
  key neighborhood: Neighborhood,
  loads: List<Proposal>,
  advice: Advice,
  review: NewShares?,
  // Those who are waiting but in no load, since there's no truck or their tank doesn't fit it.
  unplaced: List<Household>,
  set_aside: List<SetAside>,
}

// The neighborhoods where someone is waiting, with the one that has waited longest first.
export query all(staff: Staff, db: State) -> List<Line> {
  claim succeeds and every line in result { line.is_true_of(db) }

  busy = Neighborhood.all.filter_map(place => (try lines.line_in(db, place).first(), place))
  busy.sorted_by(((oldest, _)) => oldest.request_id).map(((_, place)) => line_for(db, staff, place))
}

// The neighborhoods that have a request set aside.
export query with_set_aside(_: Staff, db: State) -> List<Neighborhood> {
  Neighborhood.all.filter(place => db.requests.count_by(it => it.aside, place.name) > 0)
}

// The neighborhoods where someone asks to come back.
export query with_asking(_: Staff, db: State) -> List<Neighborhood> {
  Neighborhood.all.filter(place => db.requests.count_by(it => it.asking, place.name) > 0)
}

export query one(staff: Staff, db: State, neighborhood: Neighborhood) -> Line {
  claim succeeds and result.neighborhood == neighborhood and result.is_true_of(db)

  line_for(db, staff, neighborhood)
}

// The operator is shown the line's own loads and suggestion, and the shares beside the names are
// the ones quoted.
spec fn Line.is_true_of(self, db: State) -> Bool {
  loads = lines.loads_in(db, @neighborhood)
  @loads.size == loads.size
    and (every at, load in loads { @loads[at].shows(@neighborhood, load, false) })
    and @advice.shows(@neighborhood, suggestions.search_in(db, @neighborhood))
}

spec fn Advice.shows(self, neighborhood: Neighborhood, search: Search) -> Bool {
  match search {
    :not_stuck => self is :not_stuck
    :no_group => self is :no_group
    :found(load, ids) => self is :suggested(shown, passed_over)
      and shown.shows(neighborhood, load, true)
      and passed_over.map(it => it.request_id) == ids
  }
}

spec fn Proposal.shows(self, neighborhood: Neighborhood, load: Load, is_suggestion: Bool) -> Bool {
  @quote == Quote(neighborhood, load, is_suggestion: is_suggestion)
    and @price == load.price
    and @members.size == load.parts.size
    and every at, part in load.parts {
      @members[at].household.request_id == part.tank.request_id and @members[at].share == part.share
    }
}

fn line_for(db: State, staff: Staff, neighborhood: Neighborhood) -> Line {
  claim result.neighborhood == neighborhood and result.is_true_of(db)

  tanks = lines.line_in(db, neighborhood)
  loads = lines.loads_of(db, tanks)
  placed = Set.of(loads.flat_map(load => load.parts.map(part => part.tank.request_id)))
  Line {
    neighborhood,
    loads: loads.map(load => proposal_for(db, staff, neighborhood, load)),
    advice: advice_for(db, staff, neighborhood, suggestions.search(db, neighborhood, tanks, loads)),
    review: reviews.pending(db, staff, neighborhood),
    unplaced: tanks
      .filter(tank => not placed.has(tank.request_id))
      .map(tank => household_for(db, staff, tank.request_id)),
    set_aside: set_aside_in(db, staff, neighborhood),
  }
}

fn advice_for(db: State, staff: Staff, neighborhood: Neighborhood, search: Search) -> Advice {
  match search {
    :not_stuck => :not_stuck
    :no_group => :no_group
    :found(load, passed_over_ids) => :suggested(
      proposal_for(db, staff, neighborhood, load, is_suggestion: true),
      passed_over_ids.map(id => household_for(db, staff, id)),
    )
  }
}

fn set_aside_in(db: State, staff: Staff, neighborhood: Neighborhood) -> List<SetAside> {
  db.requests.all_with_key(it => it.aside, neighborhood.name).map(row => {
    reason = row.value().aside_reason() else panic("only those are in this index")
    is_asking = row.value().stage is :asking_back(_)
    SetAside { household: household_for(db, staff, row.key()), reason, is_asking }
  })
}

fn proposal_for(
  db: State,
  staff: Staff,
  neighborhood: Neighborhood,
  load: Load,
  is_suggestion: Bool = false,
) -> Proposal {
  review = db.reviews.get(neighborhood.name)
  members = load.parts.map(part => Member {
    household: household_for(db, staff, part.tank.request_id),
    share: part.share,
    earlier_share: review?.earlier_shares.get(part.tank.request_id),
    can_afford: access.can_afford(db, staff, part),
  })

  Proposal {
    quote: Quote(neighborhood, load, is_suggestion: is_suggestion),
    price: load.price,
    members,
  }
}

pub fn household_for(db: State, staff: Staff, request_id: Str) -> Household {
  request = db.requests.get(request_id) else panic("the id is a saved request's")
  contact = access.contact_for(db, staff, request_id)
  Household {
    request_id,
    name: account.name_of(db, request.household_id),
    address: contact.address,
    phone: contact.phone,
    liters: request.liters,
    asked_at: request.asked_at,
    times_passed_over: if request.trip_id() is none { db.times_passed_over(request_id) } else { 0 },
  }
}
