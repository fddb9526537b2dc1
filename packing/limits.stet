// The ranges of the numbers that a user gives.

// The highest node that a record can hold.
pub const max_node = 1 << 56

pub type Limit = Int where it >= 0
