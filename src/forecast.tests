import ./assets { AssetType, Band, Measure, Points }
import ./jobs { Job }
import ./money { Amount }
import ./samples { asset, bench, budgets_from_2027, fragile_bench, playground }

fn Year.waiting(self) -> List<Job> { @plan.deferred.map(left => left.job) }

test "deferred work comes back more worn, dearer, and at last critical" {
  years = forecast([asset("P1", playground(), 40)], budgets_from_2027([0, 0, 0, 5000]), 10)
  job = Job { asset: 0, condition: 40, group: :ordinary, due_since: 2027, cost: 1000 }
  expect years[0].waiting() == [job]
  expect years[1].waiting() == [Job { ..job, condition: 30, cost: 1100 }]
  expect years[2].waiting() == [Job { ..job, condition: 20, group: :critical, cost: 1815 }]
  expect years[3].plan.renewed == [Job { ..job, condition: 8, group: :critical, cost: 1996.50 }]
  expect years.map(year => year.backlog) == [1000, 1100, 1815, 0]
}

test "a renewed asset wears from new, and comes due afresh" {
  years = forecast([asset("B1", bench(), 10)], budgets_from_2027([0, 100, 100, 100]), 0)
  expect years.map(year => year.states[0].condition) == [10, 0, 65, 30]
  expect years.map(year => year.plan.renewed.map(job => job.due_since)) == [[], [2027], [], [2030]]
}

test "a promise lasts until the first renewal, whether its asset is sound or waiting" {
  memorial = Asset { ..asset("B1", bench(), 100), is_promised: true }
  years = forecast([memorial], budgets_from_2027([100, 100, 0, 0, 100, 100, 100]), 0)
  expect years.map(year => year.waiting().map(job => job.is_promised))
    == [[], [], [true], [true], [], [], []]
  expect years.map(year => year.plan.renewed.map(job => job.is_promised))
    == [[], [], [], [], [true], [], [false]]
}

test "a job that's held back is still promised the next year" {
  assets = [
    asset("B1", bench(), 0),
    Asset { ..asset("B2", bench(), 30), is_promised: true },
    asset("G1", fragile_bench(), 60),
  ]
  years = forecast(assets, budgets_from_2027([100, 0, 100]), 0, Reserve { balance: 0 })
  expect years[0].plan.deferred.map(left => left.reason) == [:held_back, :held_back]
  expect years.map(year => year.plan.renewed.map(job => job.asset)) == [[], [2], [1]]
}

test "without a reserve, leftover money doesn't roll over" {
  years = forecast([asset("B1", bench(), 0)], budgets_from_2027([99, 99, 99]), 0)
  expect years.all(year => year.plan.renewed.is_empty() and year.backlog == 100)
}

test "a year with nothing due spends nothing" {
  assets: List<Asset> = each([asset("B1", bench(), 100)], [])
  expect forecast(assets, budgets_from_2027([50]), 3).map(year => year.plan.unspent) == [50]
}

test "a price or a backlog that's too large to hold fails" {
  band = Band { up_to: 100, decline: 1, unit_cost: Amount.units(Int.max_value()) }
  dear = asset("B1", AssetType { ..bench(), bands: [band] }, 0)
  expect forecast([dear], budgets_from_2027([0, 0]), 1) fails TooCostly { year: 2028 }
  expect forecast([dear, dear], budgets_from_2027([0]), 0) fails TooCostly { year: 2027 }
}

test "the largest backlog is accepted, and so is any price that doesn't come up" {
  largest = Amount.units(Int.max_value())
  kind = AssetType { ..bench(), bands: [Band { up_to: 100, decline: 1, unit_cost: largest }] }
  assets = [asset("B1", kind, 0), asset("B2", kind, 100)]
  expect forecast(assets, budgets_from_2027([0, 0]), 0).map(year => year.backlog)
    == [largest, largest]
}

// Returns what each year brings in, carries out and lets lapse.
fn movements(years: [Year]) -> List<(Money, Money, Money)> {
  years
    .filter_map(year => year.reserve)
    .map(each => (each.brought_in, each.carried_out, each.lapsed))
}

test "a reserve pays for what no one budget could" {
  years =
    forecast([asset("B1", bench(), 0)], budgets_from_2027([40, 40, 40]), 0, Reserve { balance: 5 })
  expect years.map(year => year.plan.spent()) == [0, 0, 100]
  expect movements(years) == [(5, 45, 0), (45, 85, 0), (85, 25, 0)]
}

test "what's above the cap lapses, and neither the reserve nor its cap inflates" {
  years = forecast([], budgets_from_2027([30, 30.01, 0]), 50, Reserve { balance: 0, cap: 60 })
  expect movements(years) == [(0, 30, 0), (30, 60, 0.01), (60, 60, 0)]
}

test "funds that are too large to hold fail" {
  largest = Amount.units(Int.max_value())
  expect forecast([], budgets_from_2027([largest, 0]), 0, Reserve { balance: 0 })[1].plan.funds
    == largest
  expect forecast([], budgets_from_2027([largest, 0.01]), 0, Reserve { balance: 0 }) fails TooRich {
    year: 2028,
  }

  expect forecast([], budgets_from_2027([largest, largest]), 0, Reserve { balance: 0, cap: 0 }).size
    == 2
}

test "the shortfall counts an asset that isn't due yet, at next year's condition and price" {
  assets = [asset("B1", bench(), 0), asset("G1", fragile_bench(), 60)]
  years = forecast(assets, budgets_from_2027([100, 5]), 10, Reserve { balance: 0 })
  expect years[0].plan.deferred.map(left => left.reason) == [:held_back]
  expect years.map(year => year.shortfall) == [5, 0]
}

test "the shortfall counts a renewed asset that's a danger again the next year" {
  kind = AssetType { ..bench(), due_at: 70, critical_at: 70 }
  years = forecast([asset("G1", kind, 0)], budgets_from_2027([130, 0]), 0, Reserve { balance: 0 })
  expect years[0].plan.spent() == 100 and years[0].shortfall == 70
}

test "vast safety prices that this year's work spares aren't refused, but a vast shortfall is" {
  vast = Band { up_to: 10, decline: 1, unit_cost: Amount.units(Int.max_value()) }
  kind = AssetType { ..bench(), critical_at: 10, bands: bench().bands + [vast] }
  assets = [asset("B1", kind, 20), asset("B2", kind, 20)]
  expect forecast(assets, budgets_from_2027([200, 0]), 5, Reserve { balance: 0 })[0].shortfall == 0
  expect forecast(assets, budgets_from_2027([100, 0]), 5, Reserve { balance: 0 }) fails TooCostly {
    year: 2028,
  }
}

// The assets whose jobs are preventive in each year.
fn preventive(assets: [Asset], take amounts: List<Money>, opening: Reserve?) -> List<List<Size>> {
  forecast(assets, budgets_from_2027(amounts), 10, opening).map(year => {
    jobs = year.plan.renewed + year.waiting()
    jobs.filter(job => job.group is :preventive).map(job => job.asset)
  })
}

test "a year is tight only with a reserve, and by next year's prices and budget alone" {
  // Next year the first playground is just a danger, at 1,650, and the second just isn't.
  assets = [asset("P1", playground(), 35), asset("P2", playground(), 35.01)]
  opening = Reserve { balance: each(0, 9000) }
  expect preventive(assets, [0, 1649.99], opening) == [[0], []]
  expect preventive(assets, [0, 1650], opening) == [[], []]
  expect preventive(assets, [0], opening) == [[]]
  expect preventive(assets, [0, 0], none) == [[], []]
}

test "a year can be tight for safety work that it goes on to fund" {
  assets = [asset("P1", playground(), 0), asset("P2", playground(), 35)]
  expect preventive(assets, [9000, 1650], Reserve { balance: 0 }) == [[1], []]
}

test "a job is preventive even if its renewal spares next year nothing" {
  assets = [asset("G1", AssetType { ..bench(), due_at: 80, critical_at: 70 }, 80)]
  expect preventive(assets, [0, 0], Reserve { balance: 0 }) == [[0], []]
}

type Worn = Int where 20 <= it <= 45
type BenchCount = Int where 1 <= it <= 3
type Hundreds = Int where 0 <= it <= 50

test "a promised bench never waits while an unpromised one that's no cheaper is renewed" (
  benches: [(Worn, BenchCount, Bool); 4],
  playgrounds: [(Worn, Bool); 2],
  budgets: [Hundreds; 3],
  cap: Hundreds?,
) {
  var assets = List<Asset>()
  for (condition, quantity, is_promised) in benches {
    one = asset("B", bench(), Points(condition))
    assets.push(Asset { ..one, quantity: Measure(quantity), is_promised })
  }

  for (condition, is_promised) in playgrounds {
    assets.push(Asset { ..asset("P", playground(), Points(condition)), is_promised })
  }

  amounts = budgets_from_2027(budgets.map(budget => Amount(budget * 100)))
  opening = Reserve { balance: 0, cap: cap.map(limit => Money(limit * 100)) }
  for year in forecast(assets, amounts, 0, opening) {
    waiting = year.waiting().filter(job => job.asset < benches.size and job.is_promised)
    chosen = year.plan.renewed.filter(job => job.asset < benches.size and not job.is_promised)
    for left in waiting { expect chosen.all(job => job.cost < left.cost) }
  }
}
