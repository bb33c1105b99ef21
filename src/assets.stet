// What the department owns, how it wears, and when it needs renewing.

import ./money { Money }

pub type Points = Decimal(2)
pub type Condition = Points where 0 <= it <= 100

// A decline of 0 would leave an asset in its band for ever, and deferred work has to get worse.
pub type Decline = Points where 0 < it <= 100

// A new asset can't be due, or renewing it would achieve nothing.
pub type Threshold = Points where 0 <= it < 100

pub type Measure = Decimal(2)
pub type Quantity = Measure where it > 0

pub const new_condition: Condition = 100

// The yearly decline and the cost for conditions from `up_to` down to the next band.
pub data Band { up_to: Condition, decline: Decline, unit_cost: Money }

pub data AssetType {
  name: Text,
  due_at: Threshold,
  critical_at: Threshold?,  // This is none for a type that's never a danger.
  bands: List<Band>,        // These may be in any order.
} where bands.any(band => band.up_to == new_condition)

pub type Urgency = critical | routine

// Returns none if an asset in this condition needs no work yet.
pub fn AssetType.urgency(self, condition: Condition) -> Urgency? {
  claim (result == :critical) == (@critical_at is some(limit) and condition <= limit)
  claim if condition <= @due_at { result is not none }
  claim if result == :routine { condition <= @due_at }

  if @critical_at is some(limit) and condition <= limit { return :critical }
  if condition <= @due_at { :routine } else { none }
}

// Returns the lowest band that reaches up to this condition.
pub fn AssetType.band(self, condition: Condition) -> Band {
  claim @bands.has(result) and condition <= result.up_to
  claim every band in @bands {
    if condition <= band.up_to { result.up_to <= band.up_to }
  }

  @bands.filter(band => condition <= band.up_to).min_by(band => band.up_to)
    else panic("a type has a band that reaches up to new")
}

// Returns the condition a year later.
pub fn AssetType.worn(self, condition: Condition) -> Condition {
  claim result < condition or result == condition == 0

  // It loses just what its own band says, unless that's more than it has left.
  claim any band in @bands {
    condition <= band.up_to
      and not @bands.any(other => condition <= other.up_to < band.up_to)
      and if band.decline < condition { result + band.decline == condition } else { result == 0 }
  }

  max(condition - @band(condition).decline, 0)
}

pub data Asset {
  id: Text,
  name: Text,
  kind: Frozen<AssetType>,
  quantity: Quantity,
  condition: Condition,       // This is its condition in the first budget year.
  is_promised: Bool = false,  // This is whether its first renewal has been promised.
}

// An asset at the start of a year. `deferred_since` is none unless it's in last year's backlog.
// `is_promised` is whether it has a promise that's still to be kept.
pub data State { condition: Condition, deferred_since: Int? = none, is_promised: Bool }
