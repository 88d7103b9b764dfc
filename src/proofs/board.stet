// The steps by which secrecy.stet compares the board in two worlds that differ only in limits.
part of board

spec fn differ_only_in_limits(db: State, other: State) -> Bool {
  identical(State { ..db, limits: other.limits }, other)
}

spec fn has_same_verdicts(db: State, other: State, staff: Staff, load: Load) -> Bool {
  every part in load.parts {
    access.can_afford(db, staff, part) == access.can_afford(other, staff, part)
  }
}

pub proof fn limits_only_show_as_verdicts(
  db: State,
  other: State,
  staff: Staff,
  neighborhood: Neighborhood,
) {
  require differ_only_in_limits(db, other)
  require every load in lines.loads_in(db, neighborhood) {
    has_same_verdicts(db, other, staff, load)
  }

  require identical(
    suggestions.search_in(db, neighborhood),
    suggestions.search_in(other, neighborhood),
  )

  claim if line_for(db, staff, neighborhood) returns here
      and line_for(other, staff, neighborhood) returns there {
    identical(here, there)
  }

  loads = lines.loads_in(db, neighborhood)
  prove identical(loads, lines.loads_in(other, neighborhood))
  prove every load in loads {
    has_same_proposal(db, other, staff, neighborhood, load, false)
  } by {
    verdicts_decide_the_proposal(db, other, staff, neighborhood, load, false)
  }

  search = suggestions.search_in(db, neighborhood)
  if search is :found(load, _) {
    prove has_same_verdicts(db, other, staff, load)
    verdicts_decide_the_proposal(db, other, staff, neighborhood, load, true)
  }

  prove if advice_for(db, staff, neighborhood, search) returns here
      and advice_for(other, staff, neighborhood, search) returns there {
    identical(here, there)
  }

  prove if line_for(db, staff, neighborhood) returns here
      and line_for(other, staff, neighborhood) returns there {
    here.loads.size == there.loads.size
      and every at in 0..here.loads.size { identical(here.loads[at], there.loads[at]) }
  }
}

spec fn has_same_proposal(
  db: State,
  other: State,
  staff: Staff,
  neighborhood: Neighborhood,
  load: Load,
  is_suggestion: Bool,
) -> Bool {
  if proposal_for(db, staff, neighborhood, load, is_suggestion: is_suggestion) returns here
      and proposal_for(
        other,
        staff,
        neighborhood,
        load,
        is_suggestion: is_suggestion,
      ) returns there {
    identical(here, there)
  }
}

proof fn verdicts_decide_the_proposal(
  db: State,
  other: State,
  staff: Staff,
  neighborhood: Neighborhood,
  load: Load,
  is_suggestion: Bool,
) {
  require differ_only_in_limits(db, other), has_same_verdicts(db, other, staff, load)

  claim has_same_proposal(db, other, staff, neighborhood, load, is_suggestion)
}
