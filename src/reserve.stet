// The fund that carries unspent money from one year into the next.

import ./money { Money }

// The reserve as a year begins. `cap` limits what a year may carry out, and is none if nothing
// does.
pub data Reserve { balance: Money, cap: Money? = none }

// What becomes of the reserve in one year.
pub data Movement { brought_in: Money, carried_out: Money, lapsed: Money }

// The cents that are carried out of a year that leaves this many unspent.
pub spec fn carried_cents(unspent: Int, cap: Money?) -> Int {
  if cap is some(limit) and unspent > limit.units { limit.units } else { unspent }
}

pub fn carried(unspent: Money, cap: Money?) -> Money {
  claim result.units == carried_cents(unspent.units, cap)

  min(unspent, cap else unspent)
}

// What a year has to spend, or none if that's more than Money can hold.
pub fn total_funds(budget: Money, reserve: Reserve?) -> Money? {
  budget.checked_add(reserve?.balance else 0)
}

// What becomes of the reserve in a year that leaves this much unspent.
pub fn Reserve.movement(self, unspent: Money) -> Movement {
  carried_out = carried(unspent, @cap)
  Movement { brought_in: @balance, carried_out, lapsed: unspent - carried_out }
}

// The reserve as the next year begins.
pub fn Reserve.after(self, movement: Movement) -> Reserve {
  Reserve { balance: movement.carried_out, cap: @cap }
}
