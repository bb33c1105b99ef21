// Amounts of money, in whatever currency the planner's files use.

pub type Amount = Decimal(2)
pub type Money = Amount where it >= 0

// Whether this many cents is more than Money can hold, which is about 92 quadrillion.
pub spec fn is_too_much(cents: Int) -> Bool { cents > 9_223_372_036_854_775_807 }
