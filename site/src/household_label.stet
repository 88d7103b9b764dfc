// Who a household is, and how the operator reaches it.
import messages
import extra/data_table { Query }
import ../../src/board { Household }
import ./direction { isolated }

table Say                 | text: Literal? {
  passed_over(times: Int) | `{times, plural, one {Passed over once} =2 {Passed over twice} other {Passed over # times}}`
}

Say is translated

// Puts a load's households on one page. The largest truck holds 1,000 of the smallest tanks.
pub const whole_load = Query { page_size: 1_000 }

pub view HouseholdLabel(household: Household) {
  <div class="household">
    <HouseholdName household={household}/>
    <small>
      {isolated(household.address)}
      " · "
      <a class="phone" href={Href.tel(household.phone)}>{household.phone}</a>
    </small>
  </div>
}

pub view HouseholdName(household: Household) {
  <div class="household-name">
    <strong>{isolated(household.name)}</strong>
    if household.times_passed_over > 0 {
      <span class="badge warning passed-over">
        {say(:passed_over(household.times_passed_over))}
      </span>
    }
  </div>
}
