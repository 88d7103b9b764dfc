// Who a household is, and how the operator reaches it.
import ../../src/board { Household }

pub view HouseholdLabel(household: Household) {
  <div class="household">
    <strong>{household.name}</strong>
    <small>
      {household.address} " · " <a class="phone" href={dial(household.phone)}>{household.phone}</a>
    </small>
  </div>
}

pub fn dial(phone: Str) -> Href { "tel:{phone.replace(" ", "")}" }
