// Amounts of money, in whatever currency the planner's files use.

pub type Amount = Decimal(2)
pub type Money = Amount where it >= 0
