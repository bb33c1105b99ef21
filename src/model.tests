// Compares whole forecasts with a plain model. The model follows README.md in whole numbers, and
// calls none of the program's code. Its numbers are coarse, so that ties and exact fits are common.

import ./assets { Asset, AssetType, Band, Measure, Points }
import ./forecast { forecast }
import ./jobs { Job }
import ./money { Amount, Money }
import ./planning { Year }
import ./prices { Percent }
import ./reserve { Reserve }
import ./samples { asset, budgets_from_2027 }

type Tens = Int where 0 <= it <= 10
type Few = Int where 1 <= it <= 3
type ModelInflation = Int where -20 <= it <= 50

data ModelBand { decline: Few, cost: Tens }  // The decline is in tens of points.

data ModelAsset {
  condition: Tens,
  quantity: Few,
  due_at: Tens,
  critical_at: Tens?,
  poor_up_to: Tens,
  sound: ModelBand,  // This applies above `poor_up_to`.
  poor: ModelBand,
  is_promised: Bool,
}

data ModelJob {
  at: Int,  // This is the asset's position.
  is_critical: Bool,
  is_promised: Bool,
  condition: Int,
  due_since: Int,
  cents: Int,
}

// Thresholds have to be below new, so those of 10 stand for 0.
fn below_new(tens: Tens) -> Int { tens % 10 * 10 }

fn ModelAsset.band(self, condition: Int) -> ModelBand {
  if condition <= below_new(@poor_up_to) { @poor } else { @sound }
}

fn ModelAsset.is_critical(self, condition: Int) -> Bool {
  @critical_at is some(limit) and condition <= below_new(limit)
}

fn ModelAsset.worn(self, condition: Int) -> Int {
  max(condition - @band(condition).decline * 10, 0)
}

fn ModelAsset.price(self, condition: Int, rate: Int, elapsed: Int) -> Int {
  exact = @band(condition).cost * 100 * @quantity * (100 + rate).pow(elapsed)
  (2 * exact + 100.pow(elapsed)) / (2 * 100.pow(elapsed))
}

data ModelReserve { balance: Int, cap: Int? }
data ModelPark { items: List<ModelAsset>, budgets: List<Int>, rate: Int, reserve: ModelReserve? }

data ModelMovement { brought_in: Int, carried_out: Int, lapsed: Int }

data ModelYear {
  renewed: List<ModelJob> = [],
  deferred: List<ModelJob> = [],
  held_back: List<ModelJob> = [],
  movement: ModelMovement? = none,
  shortfall: Int = 0,
}

fn ModelPark.carried(self, left: Int) -> Int {
  reserve = @reserve else return 0
  if reserve.cap is some(limit) { min(left, limit * 100) } else { left }
}

// Goes through the whole park afresh, as if the year ended with these conditions and cents.
fn ModelPark.shortfall(self, elapsed: Int, conditions: [Int], left: Int) -> Int {
  if @reserve is none or elapsed + 1 == @budgets.size { return 0 }
  var cost = 0
  for at, item in @items {
    next = item.worn(conditions[at])
    if item.is_critical(next) { cost += item.price(next, @rate, elapsed + 1) }
  }

  max(cost - @budgets[elapsed + 1] * 100 - @carried(left), 0)
}

fn ModelPark.ranked(self, due: [ModelJob], elapsed: Int, conditions: [Int]) -> List<ModelJob> {
  // A year is tight if it would have a shortfall with nothing renewed and nothing carried out.
  is_tight = @shortfall(elapsed, conditions, 0) > 0
  var critical = List<ModelJob>(), preventive = List<ModelJob>(), rest = List<ModelJob>()
  in_order =
    due.sorted_by(job => (not job.is_promised, job.condition, job.due_since, job.cents, job.at))
  for job in in_order {
    item = @items[job.at]
    if job.is_critical {
      critical.push(job)
    } else if is_tight and item.is_critical(item.worn(job.condition)) {
      preventive.push(job)
    } else {
      rest.push(job)
    }
  }

  critical + preventive + rest
}

fn model(park: ModelPark) -> List<ModelYear> {
  var conditions = park.items.map(item => item.condition * 10), waiting = Map<Int, Int>()
  var years = List<ModelYear>(), brought_in = (park.reserve?.balance else 0) * 100
  for elapsed, budget in park.budgets {
    var due = List<ModelJob>()
    for at, item in park.items {
      condition = conditions[at]
      is_critical = item.is_critical(condition)
      if not is_critical and condition > below_new(item.due_at) { continue }
      was_renewed = years.any(year => year.renewed.any(job => job.at == at))
      due.push(ModelJob {
        at,
        is_critical,
        is_promised: item.is_promised and not was_renewed,
        condition,
        due_since: waiting.get(at) else (2027 + elapsed),
        cents: item.price(condition, park.rate, elapsed),
      })
    }

    var left = budget * 100 + brought_in, year = ModelYear {}
    for job in park.ranked(due, elapsed, conditions) {
      var if_renewed = copy conditions
      if_renewed[job.at] = 100
      if job.cents > left {
        year.deferred.push(job)
      } else if not job.is_critical
          and park.shortfall(elapsed, if_renewed, left - job.cents)
            > park.shortfall(elapsed, conditions, left) {
        year.deferred.push(job)
        year.held_back.push(job)
      } else {
        left -= job.cents
        conditions = if_renewed
        year.renewed.push(job)
      }
    }

    carried_out = park.carried(left)
    if park.reserve is not none {
      year.movement = ModelMovement { brought_in, carried_out, lapsed: left - carried_out }
    }

    year.shortfall = park.shortfall(elapsed, conditions, left)
    brought_in = carried_out
    waiting = Map.of(year.deferred, job => (job.at, job.due_since))
    years.push(year)
    for at, item in park.items { conditions[at] = item.worn(conditions[at]) }
  }

  years
}

// The rest translates between the model's values and the program's.

fn ModelBand.real(self, up_to: Int) -> Band {
  Band { up_to: Points(up_to), decline: Points(@decline * 10), unit_cost: Amount(@cost) }
}

fn ModelAsset.real(self) -> Asset {
  kind = AssetType {
    name: "any",
    due_at: Points(below_new(@due_at)),
    critical_at: @critical_at.map(limit => Points(below_new(limit))),
    bands: [@sound.real(100), @poor.real(below_new(@poor_up_to))],
  }

  Asset {
    ..asset("any", kind, Points(@condition * 10)),
    quantity: Measure(@quantity),
    is_promised: @is_promised,
  }
}

fn as_model(job: Job) -> ModelJob {
  ModelJob {
    at: job.asset,
    is_critical: job.group is :critical,
    is_promised: job.is_promised,
    condition: job.condition.units / 100,
    due_since: job.due_since,
    cents: job.cost.units,
  }
}

fn as_model_year(year: Year) -> ModelYear {
  ModelYear {
    renewed: year.plan.renewed.map(as_model),
    deferred: year.plan.deferred.map(left => as_model(left.job)),
    held_back: year.plan.deferred
      .filter(left => left.reason is :held_back)
      .map(left => as_model(left.job)),
    movement: year.reserve.map(each => ModelMovement {
      brought_in: each.brought_in.units,
      carried_out: each.carried_out.units,
      lapsed: each.lapsed.units,
    }),
    shortfall: year.shortfall.units,
  }
}

fn ModelPark.real_forecast(self) -> List<Year> {
  opening = @reserve.map(reserve => Reserve {
    balance: Amount(reserve.balance),
    cap: reserve.cap.map(limit => Money(limit)),
  })

  budgets = budgets_from_2027(@budgets.map(amount => Amount(amount)))
  forecast(@items.map(item => item.real()), budgets, Percent(@rate), opening)
}

fn without_promises(items: [ModelAsset]) -> List<ModelAsset> {
  items.map(item => ModelAsset { ..item, is_promised: false })
}

test "the forecast agrees with a plain model" (
  items: List<ModelAsset>,
  budgets: [Tens; 7],
  rate: ModelInflation,
) {
  park = ModelPark {
    items: each(items, without_promises(items)),
    budgets: budgets.map(budget => budget * 3),
    rate,
    reserve: none,
  }

  expect park.real_forecast().map(as_model_year) == model(park)
}

test "with a reserve, it agrees with the model, and a shortfall foretells unfunded safety work" (
  items: List<ModelAsset>,
  budgets: [Tens; 7],
  rate: ModelInflation,
  balance: Tens,
  room: Tens?,
) {
  scale = each(1, 3)
  reserve = ModelReserve { balance, cap: room.map(extra => balance + extra) }
  park = ModelPark {
    items: each(items, without_promises(items)),
    budgets: budgets.map(budget => budget * scale),
    rate,
    reserve,
  }

  years = park.real_forecast()
  expect years.map(as_model_year) == model(park)
  expect years.map(year => year.shortfall > 0)
    == years[1..].map(next => next.plan.deferred.any(left => left.job.group is :critical)) + [false]
}
