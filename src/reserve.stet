// The fund that carries unspent money from one year into the next.

import big { Integer }
import ./money { Money }

// The reserve as a year begins. `cap` limits what a year may carry out, and is none if nothing
// does.
pub data Reserve { balance: Money, cap: Money? = none }

// What becomes of the reserve in one year.
pub data Movement { brought_in: Money, carried_out: Money, lapsed: Money }

// The cents that are carried out of a year that leaves this many unspent.
pub spec fn carried_cents(unspent: Int, cap: Money?) -> Int {
  if cap is some(limit) and unspent > limit.units { limit.units } else { unspent }
}

pub fn carried(unspent: Money, cap: Money?) -> Money {
  claim result.units == carried_cents(unspent.units, cap)

  min(unspent, cap else unspent)
}

// What a year has to spend, or none if that's more than Money can hold.
pub fn total_funds(budget: Money, reserve: Reserve?) -> Money? {
  budget.checked_add(reserve?.balance else 0)
}

// What becomes of the reserve in a year that leaves this much unspent.
pub fn Reserve.movement(self, unspent: Money) -> Movement {
  carried_out = carried(unspent, @cap)
  Movement { brought_in: @balance, carried_out, lapsed: unspent - carried_out }
}

// The reserve as the next year begins.
pub fn Reserve.after(self, movement: Movement) -> Reserve {
  Reserve { balance: movement.carried_out, cap: @cap }
}

// Next year's safety work, as this year's funding sees it. It's in cents, with no limit on their
// size, because it includes prices that this year's work may keep from ever coming up.
pub data Outlook {
  gap: Integer,           // This is the work's cost less next year's budget, if nothing is renewed.
  spared: List<Integer>,  // For each asset, this is how much renewing it would take off the gap.
  cap: Money?,
}

// Whether next year's budget alone couldn't pay for its safety work. The reserve doesn't count.
pub fn Outlook.is_tight(self) -> Bool { @gap.sign() > 0 }

pub spec fn shortfall_cents(gap: Int, unspent: Int, cap: Money?) -> Int {
  max(gap - carried_cents(unspent, cap), 0)
}

// How much of the gap would be left if the year ended with this much unspent.
pub fn shortfall(gap: Integer, unspent: Money, cap: Money?) -> Integer {
  claim result.value() == shortfall_cents(gap.value(), unspent.units, cap)

  uncovered = gap.sub_int(carried(unspent, cap).units)
  if uncovered.sign() > 0 { uncovered } else { Integer.from_int(0) }
}
