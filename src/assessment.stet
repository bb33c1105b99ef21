// Finds the assets that are due in a year, and prices a job for each.

import ./assets { Asset, AssetType, Condition, State }
import ./jobs { Group, Job, cents }
import ./money { is_too_much }
import ./prices { PriceIndex }

// A price, a backlog or the shortfall for this year is more than Money can hold.
pub data TooCostly { year: Int }

// Whether the job is this asset's, as it stands and is priced in this year.
pub spec fn is_job_for(
  job: Job,
  asset: Asset,
  state: State,
  year: Int,
  prices: PriceIndex,
) -> Bool {
  job.condition == state.condition
    and asset.kind.urgency(state.condition) is some(urgency)
    and (urgency is :critical) == (job.group is :critical)
    and job.due_since == (state.deferred_since else year)
    and job.is_promised == state.is_promised
    and job.cost.units == prices.cents(asset.kind.band(state.condition).unit_cost, asset.quantity)
}

// Whether there's one job for each asset that's due, and no other.
pub spec fn is_assessment(
  jobs: [Job],
  assets: [Asset],
  states: [State],
  year: Int,
  prices: PriceIndex,
) -> Bool {
  states.size == assets.size
    and every job in jobs {
      job.asset < assets.size
        and is_job_for(job, assets[job.asset], states[job.asset], year, prices)
    }
    and every at in 0..assets.size {
      jobs.count(job => job.asset == at)
        == Int(assets[at].kind.urgency(states[at].condition) is not none)
    }
}

// Whether it's a routine job whose asset, left unrenewed, would be safety-critical next year.
pub spec fn averts_danger(job: Job, assets: [Asset]) -> Bool {
  job.is_routine()
    and job.asset < assets.size
    and assets[job.asset].kind.critical_at is some(limit)
    and assets[job.asset].kind.worn(job.condition) <= limit
}

// Whether the preventive jobs are just those that avert a danger in a tight year.
pub spec fn marks_prevention(jobs: [Job], assets: [Asset], is_tight_year: Bool) -> Bool {
  every job in jobs {
    (job.group is :preventive) == (is_tight_year and averts_danger(job, assets))
  }
}

// The most that renewing this asset could cost, whatever its condition.
pub spec fn dearest_cents(asset: Asset, prices: PriceIndex) -> Int {
  claim result >= 0
  claim every band in asset.kind.bands { prices.cents(band.unit_cost, asset.quantity) <= result }

  var dearest = 0
  for band in asset.kind.bands {
    dearest = max(dearest, prices.cents(band.unit_cost, asset.quantity))
  }

  dearest
}

// What it would cost to renew every asset at once, each at its dearest.
pub spec fn worst_case_cents(assets: [Asset], prices: PriceIndex) -> Int {
  assets.sum(asset => dearest_cents(asset, prices))
}

// Returns none if an asset of this type and condition needs no work yet.
fn job_group(kind: AssetType, condition: Condition, is_tight_year: Bool) -> Group? {
  urgency = try kind.urgency(condition)
  if urgency is :critical { return :critical }
  if is_tight_year and kind.urgency(kind.worn(condition)) == :critical { return :preventive }
  :ordinary
}

pub fn assess(
  assets: [Asset],
  states: [State],
  year: Int,
  prices: PriceIndex,
  is_tight_year: Bool,
) -> List<Job> {
  require states.size == assets.size
  claim if succeeds { is_assessment(result, assets, states, year, prices) }
  claim if succeeds { marks_prevention(result, assets, is_tight_year) }
  claim if succeeds { cents(result) <= worst_case_cents(assets, prices) }
  claim if fails costly {
    costly.year == year and is_too_much(worst_case_cents(assets, prices))
  }

  var jobs = List<Job>()
  for at, asset in assets {
    invariant is_assessment(jobs, assets[..at], states[..at], year, prices)
    invariant cents(jobs) <= worst_case_cents(assets[..at], prices)

    State { condition, deferred_since, is_promised } = states[at]
    group = job_group(asset.kind, condition, is_tight_year) else continue
    cost = prices.price(asset.kind.band(condition).unit_cost, asset.quantity)
      else fail TooCostly { year }
    due_since = deferred_since else year
    jobs.push(Job { asset: at, condition, group, due_since, cost, is_promised })
  }

  jobs
}
