import ./assets { AssetType, Band, Measure, Points }
import ./jobs { Job }
import ./money { Amount }
import ./prices { Percent }
import ./samples { asset, bench, budgets_from_2027, fragile_bench, playground }

fn Year.waiting(self) -> List<Job> { @plan.deferred.map(left => left.job) }

test "deferred work comes back more worn, dearer, and at last critical" {
  years = forecast([asset("P1", playground(), 40)], budgets_from_2027([0, 0, 0, 5000]), 10)
  job = Job { asset: 0, condition: 40, group: :ordinary, due_since: 2027, cost: 1000 }
  expect years[0].waiting() == [job]
  expect years[1].waiting() == [Job { ..job, condition: 30, cost: 1100 }]
  expect years[2].waiting() == [Job { ..job, condition: 20, group: :critical, cost: 1815 }]
  expect years[3].plan.renewed == [Job { ..job, condition: 8, group: :critical, cost: 1996.50 }]
  expect years.map(year => year.backlog) == [1000, 1100, 1815, 0]
}

test "a renewed asset wears from new, and comes due afresh" {
  years = forecast([asset("B1", bench(), 10)], budgets_from_2027([0, 100, 100, 100]), 0)
  expect years.map(year => year.states[0].condition) == [10, 0, 65, 30]
  expect years.map(year => year.plan.renewed.map(job => job.due_since)) == [[], [2027], [], [2030]]
}

test "a promise lasts until the first renewal, whether its asset is sound or waiting" {
  memorial = Asset { ..asset("B1", bench(), 100), is_promised: true }
  years = forecast([memorial], budgets_from_2027([100, 100, 0, 0, 100, 100, 100]), 0)
  expect years.map(year => year.waiting().map(job => job.is_promised))
    == [[], [], [true], [true], [], [], []]
  expect years.map(year => year.plan.renewed.map(job => job.is_promised))
    == [[], [], [], [], [true], [], [false]]
}

test "a job that's held back is still promised the next year" {
  assets = [
    asset("B1", bench(), 0),
    Asset { ..asset("B2", bench(), 30), is_promised: true },
    asset("G1", fragile_bench(), 60),
  ]
  years = forecast(assets, budgets_from_2027([100, 0, 100]), 0, Reserve { balance: 0 })
  expect years[0].plan.deferred.map(left => left.reason) == [:held_back, :held_back]
  expect years.map(year => year.plan.renewed.map(job => job.asset)) == [[], [2], [1]]
}

test "without a reserve, leftover money doesn't roll over" {
  years = forecast([asset("B1", bench(), 0)], budgets_from_2027([99, 99, 99]), 0)
  expect years.all(year => year.plan.renewed.is_empty() and year.backlog == 100)
}

test "a year with nothing due spends nothing" {
  assets: List<Asset> = each([asset("B1", bench(), 100)], [])
  expect forecast(assets, budgets_from_2027([50]), 3).map(year => year.plan.unspent) == [50]
}

test "a price or a backlog that's too large to hold fails" {
  band = Band { up_to: 100, decline: 1, unit_cost: Amount.units(Int.max_value()) }
  dear = asset("B1", AssetType { ..bench(), bands: [band] }, 0)
  expect forecast([dear], budgets_from_2027([0, 0]), 1) fails TooCostly { year: 2028 }
  expect forecast([dear, dear], budgets_from_2027([0]), 0) fails TooCostly { year: 2027 }
}

test "the largest backlog is accepted, and so is any price that doesn't come up" {
  largest = Amount.units(Int.max_value())
  kind = AssetType { ..bench(), bands: [Band { up_to: 100, decline: 1, unit_cost: largest }] }
  assets = [asset("B1", kind, 0), asset("B2", kind, 100)]
  expect forecast(assets, budgets_from_2027([0, 0]), 0).map(year => year.backlog)
    == [largest, largest]
}

// Returns what each year brings in, carries out and lets lapse.
fn movements(years: [Year]) -> List<(Money, Money, Money)> {
  years
    .filter_map(year => year.reserve)
    .map(each => (each.brought_in, each.carried_out, each.lapsed))
}

test "a reserve pays for what no one budget could" {
  years =
    forecast([asset("B1", bench(), 0)], budgets_from_2027([40, 40, 40]), 0, Reserve { balance: 5 })
  expect years.map(year => year.plan.spent()) == [0, 0, 100]
  expect movements(years) == [(5, 45, 0), (45, 85, 0), (85, 25, 0)]
}

test "what's above the cap lapses, and neither the reserve nor its cap inflates" {
  years = forecast([], budgets_from_2027([30, 30.01, 0]), 50, Reserve { balance: 0, cap: 60 })
  expect movements(years) == [(0, 30, 0), (30, 60, 0.01), (60, 60, 0)]
}

test "funds that are too large to hold fail" {
  largest = Amount.units(Int.max_value())
  expect forecast([], budgets_from_2027([largest, 0]), 0, Reserve { balance: 0 })[1].plan.funds
    == largest
  expect forecast([], budgets_from_2027([largest, 0.01]), 0, Reserve { balance: 0 }) fails TooRich {
    year: 2028,
  }

  expect forecast([], budgets_from_2027([largest, largest]), 0, Reserve { balance: 0, cap: 0 }).size
    == 2
}

test "the shortfall counts an asset that isn't due yet, at next year's condition and price" {
  assets = [asset("B1", bench(), 0), asset("G1", fragile_bench(), 60)]
  years = forecast(assets, budgets_from_2027([100, 5]), 10, Reserve { balance: 0 })
  expect years[0].plan.deferred.map(left => left.reason) == [:held_back]
  expect years.map(year => year.shortfall) == [5, 0]
}

test "the shortfall counts a renewed asset that's a danger again the next year" {
  kind = AssetType { ..bench(), due_at: 70, critical_at: 70 }
  years = forecast([asset("G1", kind, 0)], budgets_from_2027([130, 0]), 0, Reserve { balance: 0 })
  expect years[0].plan.spent() == 100 and years[0].shortfall == 70
}

test "vast safety prices that this year's work spares aren't refused, but a vast shortfall is" {
  vast = Band { up_to: 10, decline: 1, unit_cost: Amount.units(Int.max_value()) }
  kind = AssetType { ..bench(), critical_at: 10, bands: bench().bands + [vast] }
  assets = [asset("B1", kind, 20), asset("B2", kind, 20)]
  expect forecast(assets, budgets_from_2027([200, 0]), 5, Reserve { balance: 0 })[0].shortfall == 0
  expect forecast(assets, budgets_from_2027([100, 0]), 5, Reserve { balance: 0 }) fails TooCostly {
    year: 2028,
  }
}

// The assets whose jobs are preventive in each year.
fn preventive(assets: [Asset], take amounts: List<Money>, opening: Reserve?) -> List<List<Size>> {
  forecast(assets, budgets_from_2027(amounts), 10, opening).map(year => {
    jobs = year.plan.renewed + year.waiting()
    jobs.filter(job => job.group is :preventive).map(job => job.asset)
  })
}

test "a year is tight only with a reserve, and by next year's prices and budget alone" {
  // Next year the first playground is just a danger, at 1,650, and the second just isn't.
  assets = [asset("P1", playground(), 35), asset("P2", playground(), 35.01)]
  opening = Reserve { balance: each(0, 9000) }
  expect preventive(assets, [0, 1649.99], opening) == [[0], []]
  expect preventive(assets, [0, 1650], opening) == [[], []]
  expect preventive(assets, [0], opening) == [[]]
  expect preventive(assets, [0, 0], none) == [[], []]
}

test "a year can be tight for safety work that it goes on to fund" {
  assets = [asset("P1", playground(), 0), asset("P2", playground(), 35)]
  expect preventive(assets, [9000, 1650], Reserve { balance: 0 }) == [[1], []]
}

test "a job is preventive even if its renewal spares next year nothing" {
  assets = [asset("G1", AssetType { ..bench(), due_at: 80, critical_at: 70 }, 80)]
  expect preventive(assets, [0, 0], Reserve { balance: 0 }) == [[0], []]
}

type Worn = Int where 20 <= it <= 45
type BenchCount = Int where 1 <= it <= 3
type Hundreds = Int where 0 <= it <= 50

test "a promised bench never waits while an unpromised one that's no cheaper is renewed" (
  benches: [(Worn, BenchCount, Bool); 4],
  playgrounds: [(Worn, Bool); 2],
  budgets: [Hundreds; 3],
  cap: Hundreds?,
) {
  var assets = List<Asset>()
  for (condition, quantity, is_promised) in benches {
    one = asset("B", bench(), Points(condition))
    assets.push(Asset { ..one, quantity: Measure(quantity), is_promised })
  }

  for (condition, is_promised) in playgrounds {
    assets.push(Asset { ..asset("P", playground(), Points(condition)), is_promised })
  }

  amounts = budgets_from_2027(budgets.map(budget => Amount(budget * 100)))
  opening = Reserve { balance: 0, cap: cap.map(limit => Money(limit * 100)) }
  for year in forecast(assets, amounts, 0, opening) {
    waiting = year.waiting().filter(job => job.asset < benches.size and job.is_promised)
    chosen = year.plan.renewed.filter(job => job.asset < benches.size and not job.is_promised)
    for left in waiting { expect chosen.all(job => job.cost < left.cost) }
  }
}

// The model follows README.md in whole numbers, and calls none of the program's code. Its numbers
// are coarse, so that ties and exact fits are common.
type Tens = Int where 0 <= it <= 10
type Few = Int where 1 <= it <= 3
type ModelRate = Int where -20 <= it <= 50

data ModelAsset {
  condition: Tens,
  quantity: Few,
  due_at: Tens,
  critical_at: Tens?,
  poor_up_to: Tens,
  sound: (Few, Tens),  // the decline and the cost above `poor_up_to`
  poor: (Few, Tens),
  is_promised: Bool,
}

// Whether a job is routine, and then its place in its group: has no promise, condition, due since,
// cents and position.
type ModelJob = (Bool, Bool, Int, Int, Int, Int)

// Thresholds have to be below new, so those of 10 stand for 0.
fn below_new(tens: Tens) -> Int { tens % 10 * 10 }

fn ModelAsset.rates(self, condition: Int) -> (Few, Tens) {
  if condition <= below_new(@poor_up_to) { @poor } else { @sound }
}

fn ModelAsset.is_critical(self, condition: Int) -> Bool {
  @critical_at is some(limit) and condition <= below_new(limit)
}

fn ModelAsset.worn(self, condition: Int) -> Int { max(condition - @rates(condition).0 * 10, 0) }

fn ModelAsset.price(self, condition: Int, rate: Int, elapsed: Int) -> Int {
  exact = @rates(condition).1 * 100 * @quantity * (100 + rate).pow(elapsed)
  (2 * exact + 100.pow(elapsed)) / (2 * 100.pow(elapsed))
}

data ModelPark { items: List<ModelAsset>, budgets: List<Int>, rate: Int, reserve: (Int, Int?)? }

data ModelYear {
  renewed: List<ModelJob> = [],
  deferred: List<ModelJob> = [],
  held_back: List<ModelJob> = [],
  movement: (Int, Int, Int)? = none,
  shortfall: Int = 0,
}

fn ModelPark.carried(self, left: Int) -> Int {
  (_, cap) = @reserve else return 0
  if cap is some(limit) { min(left, limit * 100) } else { left }
}

// Goes through the whole park afresh, as if the year ended with these conditions and cents.
fn ModelPark.shortfall(self, elapsed: Int, conditions: [Int], left: Int) -> Int {
  if @reserve is none or elapsed + 1 == @budgets.size { return 0 }
  var cost = 0
  for at, item in @items {
    next = item.worn(conditions[at])
    if item.is_critical(next) { cost += item.price(next, @rate, elapsed + 1) }
  }

  max(cost - @budgets[elapsed + 1] * 100 - @carried(left), 0)
}

fn ModelPark.ranked(self, due: [ModelJob], elapsed: Int, conditions: [Int]) -> List<ModelJob> {
  // A year is tight if it would have a shortfall with nothing renewed and nothing carried out.
  is_tight = @shortfall(elapsed, conditions, 0) > 0
  var critical = List<ModelJob>(), preventive = List<ModelJob>(), rest = List<ModelJob>()
  for job in due.sorted() {
    (is_routine, _, condition, _, _, at) = job
    if not is_routine {
      critical.push(job)
    } else if is_tight and @items[at].is_critical(@items[at].worn(condition)) {
      preventive.push(job)
    } else {
      rest.push(job)
    }
  }

  critical + preventive + rest
}

fn model(park: ModelPark) -> List<ModelYear> {
  var conditions = park.items.map(item => item.condition * 10), waiting = Map<Int, Int>()
  var years = List<ModelYear>(), brought_in = (park.reserve?.0 else 0) * 100
  for elapsed, budget in park.budgets {
    var due = List<ModelJob>()
    for at, item in park.items {
      condition = conditions[at]
      is_critical = item.is_critical(condition)
      if not is_critical and condition > below_new(item.due_at) { continue }
      price = item.price(condition, park.rate, elapsed)
      was_renewed = years.any(year => year.renewed.any(job => job.5 == at))
      has_no_promise = was_renewed or not item.is_promised
      since = waiting.get(at) else (2027 + elapsed)
      due.push((not is_critical, has_no_promise, condition, since, price, at))
    }

    var left = budget * 100 + brought_in, year = ModelYear {}
    for job in park.ranked(due, elapsed, conditions) {
      (is_routine, _, _, _, price, at) = job
      var if_renewed = copy conditions
      if_renewed[at] = 100
      if price > left {
        year.deferred.push(job)
      } else if is_routine
          and park.shortfall(elapsed, if_renewed, left - price)
            > park.shortfall(elapsed, conditions, left) {
        year.deferred.push(job)
        year.held_back.push(job)
      } else {
        left -= price
        conditions = if_renewed
        year.renewed.push(job)
      }
    }

    carried_out = park.carried(left)
    if park.reserve is not none {
      year.movement = (brought_in, carried_out, left - carried_out)
    }

    year.shortfall = park.shortfall(elapsed, conditions, left)
    brought_in = carried_out
    waiting = Map.of(year.deferred, job => (job.5, job.3))
    years.push(year)
    for at, item in park.items { conditions[at] = item.worn(conditions[at]) }
  }

  years
}

fn model_band(up_to: Int, rates: (Few, Tens)) -> Band {
  Band { up_to: Points(up_to), decline: Points(rates.0 * 10), unit_cost: Amount(rates.1) }
}

fn ModelAsset.real(self) -> Asset {
  kind = AssetType {
    name: "any",
    due_at: Points(below_new(@due_at)),
    critical_at: @critical_at.map(limit => Points(below_new(limit))),
    bands: [model_band(100, @sound), model_band(below_new(@poor_up_to), @poor)],
  }

  Asset {
    ..asset("any", kind, Points(@condition * 10)),
    quantity: Measure(@quantity),
    is_promised: @is_promised,
  }
}

fn as_model(job: Job) -> ModelJob {
  (
    job.group is not :critical,
    not job.is_promised,
    job.condition.units / 100,
    job.due_since,
    job.cost.units,
    job.asset,
  )
}

fn as_model_year(year: Year) -> ModelYear {
  ModelYear {
    renewed: year.plan.renewed.map(as_model),
    deferred: year.waiting().map(as_model),
    held_back: year.plan.deferred
      .filter(left => left.reason is :held_back)
      .map(left => as_model(left.job)),
    movement: year.reserve.map(
      each => (each.brought_in.units, each.carried_out.units, each.lapsed.units)
    ),
    shortfall: year.shortfall.units,
  }
}

fn ModelPark.real_forecast(self) -> List<Year> {
  opening = @reserve.map(((balance, cap)) => Reserve {
    balance: Amount(balance),
    cap: cap.map(limit => Money(limit)),
  })

  budgets = budgets_from_2027(@budgets.map(amount => Amount(amount)))
  forecast(@items.map(item => item.real()), budgets, Percent(@rate), opening)
}

fn without_promises(items: [ModelAsset]) -> List<ModelAsset> {
  items.map(item => ModelAsset { ..item, is_promised: false })
}

test "the forecast agrees with a plain model" (
  items: List<ModelAsset>,
  budgets: [Tens; 7],
  rate: ModelRate,
) {
  park = ModelPark {
    items: each(items, without_promises(items)),
    budgets: budgets.map(budget => budget * 3),
    rate,
    reserve: none,
  }

  expect park.real_forecast().map(as_model_year) == model(park)
}

test "with a reserve, it agrees with the model, and a shortfall foretells unfunded safety work" (
  items: List<ModelAsset>,
  budgets: [Tens; 7],
  rate: ModelRate,
  balance: Tens,
  room: Tens?,
) {
  scale = each(1, 3)
  reserve = (balance, room.map(extra => balance + extra))
  park = ModelPark {
    items: each(items, without_promises(items)),
    budgets: budgets.map(budget => budget * scale),
    rate,
    reserve,
  }

  years = park.real_forecast()
  expect years.map(as_model_year) == model(park)
  expect years.map(year => year.shortfall > 0)
    == years[1..].map(next => next.waiting().any(job => job.group is :critical)) + [false]
}
