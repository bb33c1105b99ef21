// Runs the years in turn: assess every asset, fund what fits, renew it, and let a year's wear pass.

import ./assets { Asset, Condition, new_condition }
import ./funding { Job, Plan, cents, fund }
import ./money { Amount, Money }
import ./prices { Inflation, PriceIndex }

pub type CalendarYear = Int where 1 <= it <= 9999

// One amount for each year from `first_year` on, in that year's own money.
pub data Budgets { first_year: CalendarYear, amounts: List<Money> }

// An asset at the start of a year. `deferred_since` is none unless it's in last year's backlog.
pub data State { condition: Condition, deferred_since: Int? = none }

pub data Year {
  number: Int,
  states: List<State>,  // There's one for each asset, in the inventory's order.
  plan: Plan,
  backlog: Money,
}

// A price or a backlog in this year is more than Money can hold.
pub data TooCostly { year: Int }

// Whether the job is this asset's, as it stands and is priced in this year.
spec fn is_job_for(job: Job, asset: Asset, state: State, year: Int, prices: PriceIndex) -> Bool {
  job.condition == state.condition
    and asset.kind.urgency(state.condition) == job.urgency
    and job.due_since == (state.deferred_since else year)
    and prices.is_price(job.cost, asset.kind.band(state.condition).unit_cost, asset.quantity)
}

// Whether there's one job for each asset that's due, and no other.
spec fn is_assessment(
  jobs: [Job],
  assets: [Asset],
  states: [State],
  year: Int,
  prices: PriceIndex,
) -> Bool {
  states.size == assets.size
    and every job in jobs {
      job.asset < assets.size
        and is_job_for(job, assets[job.asset], states[job.asset], year, prices)
    }
    and every at in 0..assets.size {
      jobs.count(job => job.asset == at)
        == Int(assets[at].kind.urgency(states[at].condition) is not none)
    }
}

fn assess(assets: [Asset], states: [State], year: Int, prices: PriceIndex) -> List<Job> {
  require states.size == assets.size
  claim if succeeds { is_assessment(result, assets, states, year, prices) }

  var jobs = List<Job>()
  for at, asset in assets {
    invariant is_assessment(jobs, assets[..at], states[..at], year, prices)

    State { condition, deferred_since } = states[at]
    urgency = asset.kind.urgency(condition) else continue
    cost = prices.price(asset.kind.band(condition).unit_cost, asset.quantity)
      else fail TooCostly { year }
    jobs.push(Job { asset: at, condition, urgency, due_since: deferred_since else year, cost })
  }

  jobs
}

fn total_cost(jobs: [Job]) -> Money? {
  claim if result is some(total) { total.units == cents(jobs) }

  var total: Amount = 0
  for job in jobs { total = try total.checked_add(job.cost) }
  total
}

fn plan_year(
  assets: [Asset],
  take states: List<State>,
  number: Int,
  budget: Money,
  prices: PriceIndex,
) -> Year {
  claim if succeeds {
    result.number == number
      and result.states == states
      and result.plan.budget == budget
      and result.backlog.units == cents(result.plan.deferred)
      and is_assessment(result.plan.renewed + result.plan.deferred, assets, states, number, prices)
  }

  plan = fund(assess(assets, states, number, prices), budget)
  backlog = total_cost(plan.deferred) else fail TooCostly { year: number }
  Year { number, states, plan, backlog }
}

// Returns the states at the start of the next year. What was renewed wears too, from new.
fn states_after(assets: [Asset], year: Year) -> List<State> {
  var states = year.states.map(state => State { condition: state.condition })
  for job in year.plan.renewed { states[job.asset].condition = new_condition }
  for job in year.plan.deferred { states[job.asset].deferred_since = job.due_since }
  for at, asset in assets { states[at].condition = asset.kind.worn(states[at].condition) }
  states
}

pub fn forecast(assets: [Asset], budgets: Budgets, inflation: Inflation) -> List<Year> {
  var years = List<Year>()
  for elapsed, budget in budgets.amounts {
    states = match years.last() {
      some(previous) => states_after(assets, previous)
      none => assets.map(asset => State { condition: asset.condition })
    }

    prices = PriceIndex.after(elapsed, inflation)
    years.push(plan_year(assets, states, budgets.first_year + elapsed, budget, prices))
  }

  years
}
