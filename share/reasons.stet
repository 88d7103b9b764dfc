// Why a request was set aside. Its household is told.
pub type Reason = over_limit | unreachable | out_of_area | account_disabled

// The operator chooses among these. The other is only given to an account that's disabled.
pub const reasons_to_choose: List<Reason> = [:over_limit, :unreachable, :out_of_area]
