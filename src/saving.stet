// What mustn't happen to a planner who keeps a reserve. These are proofs, and none of them runs.

import ./assessment { averts_danger, is_assessment }
import ./assets { Asset }
import ./forecast { Budgets, is_forecast }
import ./funding { Deferral, safety_waits_only_for_money }
import ./history { is_history }
import ./jobs { Job, ahead_of, are_separate, cents, critical_cents, job_count }
import ./outlook {
  NextYear, is_truly_tight, next_safety_cents, outlook_is_true, safety_cents, true_shortfall,
}
import ./planning { Year, looks_ahead }
import ./prices { Inflation, same_year_same_prices }
import ./reserve { Reserve }
import ./wear { leads_to }

// Over a whole forecast, no cent appears or vanishes.
pub proof fn every_cent_is_accounted_for(
  years: [Year],
  assets: [Asset],
  budgets: Budgets,
  inflation: Inflation,
  opening: Reserve,
  count: Size,
) {
  require is_forecast(years, assets, budgets, inflation, opening) and 0 < count <= years.size
  claim years[count - 1].reserve is some(last)
    and opening.balance.units + budgets.amounts[..count].sum(amount => amount.units)
      == years[..count].sum(year => cents(year.plan.renewed) + (year.reserve?.lapsed else 0).units)
        + last.carried_out.units

  if count > 1 {
    every_cent_is_accounted_for(years, assets, budgets, inflation, opening, count - 1)
  }
}

// Routine work never makes next year's shortfall larger.
pub proof fn routine_work_does_no_harm(
  years: [Year],
  assets: [Asset],
  elapsed: Size,
  next: NextYear,
  place: Size,
) {
  require is_history(years, assets) and elapsed < years.size

  spec year = years[elapsed]

  require looks_ahead(year, assets) and year.next == next
  require place < year.plan.renewed.size and year.plan.renewed[place].is_routine()

  spec earlier = year.plan.renewed[..place]
  claim true_shortfall(
    assets,
    year.states,
    earlier + [year.plan.renewed[place]],
    year.plan.funds,
    next,
  ) <= true_shortfall(assets, year.states, earlier, year.plan.funds, next)

  if year.plan.outlook is some(outlook) {
    prove are_separate(year.plan.renewed, assets.size)
    outlook_is_true(outlook, assets, year.states, earlier, year.plan.funds, next)
    outlook_is_true(
      outlook,
      assets,
      year.states,
      year.plan.renewed[..place + 1],
      year.plan.funds,
      next,
    )
  }
}

// A job that fits at its turn waits only if it's routine, and would make the shortfall larger.
pub proof fn fitting_work_waits_only_for_safety(
  years: [Year],
  assets: [Asset],
  elapsed: Size,
  job: Job,
) {
  require is_history(years, assets) and elapsed < years.size

  spec year = years[elapsed]

  require looks_ahead(year, assets) and year.deferred_jobs().has(job)

  spec earlier = ahead_of(job, year.plan.renewed)

  require job.cost.units <= year.plan.funds.units - cents(earlier)

  claim job.is_routine()
    and year.next is some(next)
    and true_shortfall(assets, year.states, earlier + [job], year.plan.funds, next)
      > true_shortfall(assets, year.states, earlier, year.plan.funds, next)

  if year.plan.outlook is some(outlook) and year.next is some(next) {
    prove every at in 0..assets.size { job_count(earlier, at) <= job_count(year.plan.renewed, at) }
    prove every at in 0..assets.size { job_count([job], at) <= job_count(year.deferred_jobs(), at) }
    prove every at in 0..assets.size { job_count(year.jobs(), at) <= 1 }
    outlook_is_true(outlook, assets, year.states, earlier, year.plan.funds, next)
    outlook_is_true(outlook, assets, year.states, earlier + [job], year.plan.funds, next)
  }
}

// In a tight year, canceling all the work that neither ends a danger nor averts one still wouldn't
// pay for a job that would have averted one, unless that job was held back.
pub proof fn prevention_is_not_crowded_out(
  years: [Year],
  assets: [Asset],
  elapsed: Size,
  job: Job,
) {
  require is_history(years, assets) and elapsed < years.size

  spec year = years[elapsed]

  require looks_ahead(year, assets) and is_truly_tight(assets, year.states, year.next)
  require year.plan.deferred.has(Deferral { job, reason: :does_not_fit })
  require averts_danger(job, assets)

  spec for_safety = year.plan.renewed.sum(
    each => if each.group is :critical or averts_danger(each, assets) { each.cost.units } else { 0 }
  )
  claim job.cost.units > year.plan.funds.units - for_safety
}

// A year has a shortfall exactly when the next one leaves safety-critical work unfunded. It's just
// what that year's funds lack to pay for all of its safety work.
pub proof fn shortfall_comes_true(
  years: [Year],
  assets: [Asset],
  budgets: Budgets,
  inflation: Inflation,
  opening: Reserve,
  elapsed: Size,
) {
  require is_forecast(years, assets, budgets, inflation, opening)
  require elapsed < years.size and years.size == budgets.amounts.size
  claim (years[elapsed].shortfall > 0)
    == (elapsed + 1 < years.size
      and years[elapsed + 1].deferred_jobs().any(job => job.group is :critical))
  claim if elapsed + 1 < years.size {
    years[elapsed].shortfall.units
      == max(critical_cents(years[elapsed + 1].jobs()) - years[elapsed + 1].plan.funds.units, 0)
  }

  if elapsed + 1 < years.size and years[elapsed].next is some(next) {
    spec year = years[elapsed]
    spec after = years[elapsed + 1]
    same_year_same_prices(after.prices, next.prices, elapsed + 1, inflation)
    safety_work_comes_as_foreseen(assets, year, after)
    safety_waits_only_for_money(after.plan)
  }
}

proof fn safety_work_comes_as_foreseen(assets: [Asset], year: Year, after: Year) {
  require leads_to(assets, year, after.states)
  require is_assessment(after.jobs(), assets, after.states, after.number, after.prices)
  claim critical_cents(after.jobs())
    == next_safety_cents(assets, year.states, year.plan.renewed, after.prices)

  spec costs = range_list(0, assets.size)
    .map(at => safety_cents(assets[at], after.states[at].condition, after.prices))

  // Each job adds just its own asset's safety cost.
  prove every job in after.jobs() {
    costs[job.asset] == if job.group is :critical { job.cost.units } else { 0 }
  }

  sum_by_asset(after.jobs(), costs)
  prove critical_cents(after.jobs()) == after.jobs().sum(job => costs[job.asset])
  prove every at in 0..assets.size { job_count(after.jobs(), at) > 0 or costs[at] == 0 }
}

// Adding up an amount job by job is the same as adding it up for each asset that has a job.
proof fn sum_by_asset(jobs: [Job], amounts: [Int]) {
  require are_separate(jobs, amounts.size)
  claim jobs.sum(job => amounts[job.asset])
    == range_list(0, amounts.size).sum(at => if job_count(jobs, at) > 0 { amounts[at] } else { 0 })
  decreases jobs.size

  if jobs.last() is some(last) {
    spec earlier = jobs[..jobs.size - 1]
    sum_by_asset(earlier, amounts)
    sum_differs_at(
      range_list(0, amounts.size),
      last.asset,
      at => if job_count(jobs, at) > 0 { amounts[at] } else { 0 },
      at => if job_count(earlier, at) > 0 { amounts[at] } else { 0 },
    )
  }
}
