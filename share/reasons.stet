// Why the operator has set a request aside. Its household is told.
pub type Reason = over_limit | unreachable | out_of_area
