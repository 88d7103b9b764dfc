// A suggestion is chosen from this many households at most, since every group of them is tried.
pub const most_candidates = 12
