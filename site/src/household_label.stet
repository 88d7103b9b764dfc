// Who a household is, and how the operator reaches it.
import extra/data_table { Query }
import ../../src/board { Household }

// Puts a load's households on one page. The largest truck holds 1,000 of the smallest tanks.
pub const whole_load = Query { page_size: 1_000 }

pub view HouseholdLabel(household: Household) {
  <div class="household">
    <strong>{household.name}</strong>
    <small>
      {household.address}
      " · "
      <a class="phone" href={Href.tel(household.phone)}>{household.phone}</a>
    </small>
  </div>
}
