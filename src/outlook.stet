// Works out what next year's safety work would cost, and what each renewal would spare it.

import big { Integer }
import ./assets { Asset, Condition, new_condition }
import ./forecast { State }
import ./money { Money }
import ./prices { PriceIndex }
import ./reserve { Outlook }

// What the asset costs in this condition if that makes it safety-critical, and otherwise nothing.
pub spec fn safety_cents(asset: Asset, condition: Condition, prices: PriceIndex) -> Int {
  claim result >= 0

  is_critical = asset.kind.critical_at is some(limit) and condition <= limit
  if is_critical {
    prices.cents(asset.kind.band(condition).unit_cost, asset.quantity)
  } else {
    0
  }
}

// The asset's safety work next year, if this year's work leaves it in this condition.
fn safety_cost_after(asset: Asset, condition: Condition, prices: PriceIndex) -> Integer {
  claim result.value() == safety_cents(asset, asset.kind.worn(condition), prices)

  worn = asset.kind.worn(condition)
  if asset.kind.urgency(worn) != :critical { return Integer.from_int(0) }
  prices.price_in_cents(asset.kind.band(worn).unit_cost, asset.quantity)
}

// `prices` and `budget` are next year's, and `states` are this year's.
pub fn look_ahead(
  assets: [Asset],
  states: [State],
  prices: PriceIndex,
  budget: Money,
  cap: Money?,
) -> Outlook {
  require states.size == assets.size

  var gap = Integer.from_int(-budget.units), spared = List<Integer>()
  for at, asset in assets {
    if_left = safety_cost_after(asset, states[at].condition, prices)
    gap = gap.add(if_left)

    // A type may wear so fast that it's a danger again the year after its renewal.
    spared.push(if_left.sub(safety_cost_after(asset, new_condition, prices)))
  }

  Outlook { gap, spared, cap }
}
