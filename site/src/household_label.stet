// Who a household is, and how the operator reaches it.
import ../../src/board { Household }

pub view HouseholdLabel(household: Household) {
  <div class="household">
    <strong>{household.name}</strong>
    <small>{household.address} " · " <PhoneLink phone={household.phone}/></small>
  </div>
}

pub view PhoneLink(phone: Str) {
  <a class="phone" href="tel:{phone.replace(" ", "")}">{phone}</a>
}
