// Looks ahead: works out what next year's safety work would cost, what each renewal would spare it,
// and how short of money it would be. The spec functions `is_truly_tight` and `true_shortfall` go
// through the park afresh, as README.md does, and the Outlook is proved to agree with them.

import big { Integer }
import ./assets { Asset, Condition, State, new_condition }
import ./jobs { Job, are_separate, cents, job_count }
import ./money { Money }
import ./prices { PriceIndex }
import ./reserve { carried, carried_cents }

// What a year knows of the one after it. `cap` limits what can be carried into it.
pub data NextYear { prices: PriceIndex, budget: Money, cap: Money? }

// Next year's safety work, as this year's funding sees it. It's in cents, with no limit on their
// size, because it includes prices that this year's work may keep from ever coming up.
pub data Outlook {
  gap: Integer,           // This is the work's cost less next year's budget, if nothing is renewed.
  spared: List<Integer>,  // For each asset, this is how much renewing it would take off the gap.
  cap: Money?,
}

// Whether next year's budget alone couldn't pay for its safety work. The reserve doesn't count.
pub fn Outlook.is_tight(self) -> Bool { @gap.sign() > 0 }

spec fn shortfall_cents(gap: Int, unspent: Int, cap: Money?) -> Int {
  max(gap - carried_cents(unspent, cap), 0)
}

// How much of the gap would be left if the year ended with this much unspent.
pub fn shortfall(gap: Integer, unspent: Money, cap: Money?) -> Integer {
  claim result.value() == shortfall_cents(gap.value(), unspent.units, cap)

  uncovered = gap.sub_int(carried(unspent, cap).units)
  if uncovered.sign() > 0 { uncovered } else { Integer.from_int(0) }
}

// What renewing this job's asset takes off the cost of next year's safety work.
spec fn spared_cents(job: Job, outlook: Outlook) -> Int {
  if job.asset < outlook.spared.size { outlook.spared[job.asset].value() } else { 0 }
}

pub spec fn gap_after(jobs: [Job], outlook: Outlook) -> Int {
  outlook.gap.value() - jobs.sum(job => spared_cents(job, outlook))
}

// Next year's shortfall, if just these jobs are paid for.
pub spec fn shortfall_after(jobs: [Job], funds: Money, outlook: Outlook?) -> Int {
  next = outlook else return 0
  shortfall_cents(gap_after(jobs, next), funds.units - cents(jobs), next.cap)
}

// What the asset costs in this condition if that makes it safety-critical, and otherwise nothing.
pub spec fn safety_cents(asset: Asset, condition: Condition, prices: PriceIndex) -> Int {
  claim result >= 0

  is_critical = asset.kind.critical_at is some(limit) and condition <= limit
  if is_critical {
    prices.cents(asset.kind.band(condition).unit_cost, asset.quantity)
  } else {
    0
  }
}

pub spec fn safety_cents_after(asset: Asset, condition: Condition, prices: PriceIndex) -> Int {
  safety_cents(asset, asset.kind.worn(condition), prices)
}

// The asset's safety work next year, if this year's work leaves it in this condition.
fn safety_cost_after(asset: Asset, condition: Condition, prices: PriceIndex) -> Integer {
  claim result.value() == safety_cents_after(asset, condition, prices)

  worn = asset.kind.worn(condition)
  if asset.kind.urgency(worn) != :critical { return Integer.from_int(0) }
  prices.price_in_cents(asset.kind.band(worn).unit_cost, asset.quantity)
}

// What all of next year's safety work would cost, if just these jobs were done this year.
pub spec fn next_safety_cents(
  assets: [Asset],
  states: [State],
  jobs: [Job],
  prices: PriceIndex,
) -> Int {
  if states.size != assets.size { return 0 }
  range_list(0, assets.size).sum(at => {
    is_renewed = jobs.any(job => job.asset == at)
    safety_cents_after(
      assets[at],
      if is_renewed { new_condition } else { states[at].condition },
      prices,
    )
  })
}

// Whether next year's budget alone couldn't pay for its safety work, were nothing renewed now.
pub spec fn is_truly_tight(assets: [Asset], states: [State], next: NextYear?) -> Bool {
  next is some(ahead) and next_safety_cents(assets, states, [], ahead.prices) > ahead.budget.units
}

// Whether this is the outlook for assets that begin this year in these states.
pub spec fn is_outlook(outlook: Outlook, assets: [Asset], states: [State], next: NextYear) -> Bool {
  outlook.spared.size == states.size == assets.size
    and outlook.cap == next.cap
    and outlook.gap.value()
      == next_safety_cents(assets, states, [], next.prices) - next.budget.units
    and every at, asset in assets {
      outlook.spared[at].value()
        == safety_cents_after(asset, states[at].condition, next.prices)
          - safety_cents_after(asset, new_condition, next.prices)
    }
}

pub fn look_ahead(assets: [Asset], states: [State], next: NextYear) -> Outlook {
  require states.size == assets.size
  claim is_outlook(result, assets, states, next)
  claim result.is_tight() == is_truly_tight(assets, states, next)

  var gap = Integer.from_int(-next.budget.units), spared = List<Integer>()
  for at, asset in assets {
    invariant gap.value() + next.budget.units == range_list(0, at)
      .sum(done => safety_cents_after(assets[done], states[done].condition, next.prices))

    if_left = safety_cost_after(asset, states[at].condition, next.prices)
    gap = gap.add(if_left)

    // A type may wear so fast that it's a danger again the year after its renewal.
    spared.push(if_left.sub(safety_cost_after(asset, new_condition, next.prices)))
  }

  Outlook { gap, spared, cap: next.cap }
}

// Next year's shortfall as README.md defines it, if just these jobs were paid for from `funds`.
pub spec fn true_shortfall(
  assets: [Asset],
  states: [State],
  jobs: [Job],
  funds: Money,
  next: NextYear,
) -> Int {
  cost = next_safety_cents(assets, states, jobs, next.prices)
  max(cost - next.budget.units - carried_cents(funds.units - cents(jobs), next.cap), 0)
}

// Taking each job's share off the gap gives the same shortfall as going through the park afresh.
pub proof fn outlook_is_true(
  outlook: Outlook,
  assets: [Asset],
  states: [State],
  jobs: [Job],
  funds: Money,
  next: NextYear,
) {
  require is_outlook(outlook, assets, states, next) and are_separate(jobs, assets.size)
  claim shortfall_after(jobs, funds, outlook) == true_shortfall(assets, states, jobs, funds, next)

  gap_is_true(outlook, assets, states, jobs, next)
}

proof fn gap_is_true(
  outlook: Outlook,
  assets: [Asset],
  states: [State],
  jobs: [Job],
  next: NextYear,
) {
  require is_outlook(outlook, assets, states, next) and are_separate(jobs, assets.size)
  claim gap_after(jobs, outlook)
    == next_safety_cents(assets, states, jobs, next.prices) - next.budget.units
  decreases jobs.size

  if jobs.last() is some(last) {
    spec earlier = jobs[..jobs.size - 1]
    gap_is_true(outlook, assets, states, earlier, next)
    prove job_count(earlier, last.asset) == 0
    prove not earlier.any(job => job.asset == last.asset)
    sum_differs_at(
      range_list(0, assets.size),
      last.asset,
      at => safety_cents_after(
        assets[at],
        if jobs.any(job => job.asset == at) { new_condition } else { states[at].condition },
        next.prices,
      ),
      at => safety_cents_after(
        assets[at],
        if earlier.any(job => job.asset == at) { new_condition } else { states[at].condition },
        next.prices,
      ),
    )
  }
}
