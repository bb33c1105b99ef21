// Assets and budgets that several modules' tests share.

import ./assets { Asset, AssetType, Band, Condition }
import ./forecast { Budgets }
import ./money { Money }

pub fn playground() -> AssetType {
  AssetType {
    name: "playground",
    due_at: 40,
    critical_at: 25,
    bands: [
      Band { up_to: 25, decline: 12, unit_cost: 1500 },
      Band { up_to: 100, decline: 5, unit_cost: 800 },
      Band { up_to: 40, decline: 10, unit_cost: 1000 },
    ],
  }
}

pub fn bench() -> AssetType {
  AssetType {
    name: "bench",
    due_at: 30,
    critical_at: none,
    bands: [Band { up_to: 100, decline: 35, unit_cost: 100 }],
  }
}

// A bench that's dangerous two years after each renewal.
pub fn fragile_bench() -> AssetType { AssetType { ..bench(), critical_at: 30 } }

pub fn asset(id: Str, take kind: AssetType, condition: Condition) -> Asset {
  Asset { id, name: "", kind: Frozen.of(kind), quantity: 1, condition }
}

pub fn budgets_from_2027(take amounts: List<Money>) -> Budgets {
  Budgets { first_year: 2027, amounts }
}
