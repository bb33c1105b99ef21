// Runs the years in turn: assess every asset, fund what fits, renew it, and let a year's wear pass.

part saving

import ./assessment { TooCostly, is_assessment, is_job_for, worst_case_cents }
import ./assets { Asset, State }
import ./funding { Job, ahead_of, cents, critical_cents, safety_waits_only_for_money }
import ./money { Money, is_too_much }
import ./outlook {
  NextYear, are_separate, averts_danger, is_tight, job_count, next_safety_cents, outlook_is_true,
  safety_cents, true_shortfall,
}
import ./planning { TooRich, Year, is_balanced, looks_ahead, plan_year }
import ./prices { Inflation, PriceIndex, same_year_same_prices }
import ./reserve { Reserve }
import ./wear { leads_to, states_after }

pub type CalendarYear = Int where 1 <= it <= 9999

// One amount for each year from `first_year` on, in that year's own money.
pub data Budgets { first_year: CalendarYear, amounts: List<Money> }

// Whether these years start from the inventory, and each follows from the one before.
pub spec fn is_history(years: [Year], assets: [Asset]) -> Bool {
  every elapsed in 0..years.size {
    year = years[elapsed]
    year.number == years[0].number + elapsed
      and is_assessment(year.jobs(), assets, year.states, year.number, year.prices)
      and if elapsed == 0 {
        every at in 0..assets.size {
          year.states[at]
            == State { condition: assets[at].condition, is_promised: assets[at].is_promised }
        }
      } else {
        leads_to(assets, years[elapsed - 1], year.states)
      }
  }
}

// The reserve that's left after these years, which is just what the last of them carried out.
spec fn reserve_after(years: [Year], opening: Reserve?) -> Reserve? {
  if years.size == 0 { return opening }
  Reserve { balance: (try years[years.size - 1].reserve).carried_out, cap: (try opening).cap }
}

// Whether a year with a reserve knows the next one's prices and budget, unless it's the last.
spec fn is_next(
  next: NextYear?,
  elapsed: Int,
  budgets: Budgets,
  inflation: Inflation,
  opening: Reserve?,
) -> Bool {
  has_next = opening is not none and 0 < elapsed + 1 < budgets.amounts.size
  NextYear { prices, budget, cap } = next else return not has_next
  has_next
    and prices.is_after(elapsed + 1, inflation)
    and budget == budgets.amounts[elapsed + 1]
    and cap == opening?.cap
}

// Whether these are the first years of the forecast.
pub spec fn is_forecast(
  years: [Year],
  assets: [Asset],
  budgets: Budgets,
  inflation: Inflation,
  opening: Reserve?,
) -> Bool {
  is_history(years, assets)
    and years.size <= budgets.amounts.size
    and every elapsed in 0..years.size {
      year = years[elapsed]
      year.number == budgets.first_year + elapsed
        and year.budget == budgets.amounts[elapsed]
        and (year.reserve is none) == (opening is none)
        and is_balanced(year, reserve_after(years[..elapsed], opening))
        and year.backlog.units == cents(year.plan.deferred)
        and year.prices.is_after(elapsed, inflation)
        and is_next(year.next, elapsed, budgets, inflation, opening)
        and looks_ahead(year, assets)
    }
}

pub fn forecast(
  assets: [Asset],
  budgets: Budgets,
  inflation: Inflation,
  opening: Reserve? = none,
) -> List<Year> {
  claim if succeeds {
    is_forecast(result, assets, budgets, inflation, opening) and result.size == budgets.amounts.size
  }

  // No real park is refused. It takes a year in which renewing all of it could cost more than Money
  // can hold.
  claim if fails TooCostly(costly) {
    elapsed = costly.year - budgets.first_year
    0 <= elapsed < budgets.amounts.size
      and is_too_much(worst_case_cents(assets, PriceIndex.after(elapsed, inflation)))
  }

  // Or it takes a reserve whose opening balance and budgets so far add up to more than that.
  claim if fails TooRich(rich) {
    elapsed = rich.year - budgets.first_year
    0 <= elapsed < budgets.amounts.size
      and opening is some(first)
      and is_too_much(
        first.balance.units + budgets.amounts[..elapsed + 1].sum(amount => amount.units)
      )
  }

  claim never panics except ["deep recursion"]  // `big` multiplies and divides by halves.
  claim terminates

  var years = List<Year>(), reserve = opening
  for elapsed, budget in budgets.amounts {
    invariant years.size == elapsed and is_forecast(years, assets, budgets, inflation, opening)
    invariant reserve == reserve_after(years, opening)
    invariant (reserve is none) == (opening is none)
    invariant (reserve?.balance else 0).units
      <= (opening?.balance else 0).units + budgets.amounts[..elapsed].sum(amount => amount.units)

    states = match years.last() {
      some(previous) => states_after(assets, previous)
      none =>
        assets.map(asset => State { condition: asset.condition, is_promised: asset.is_promised })
    }

    prices = PriceIndex.after(elapsed, inflation)
    next: NextYear? = if opening is some(Reserve { cap, .. })
        and budgets.amounts.get(elapsed + 1) is some(amount) {
      NextYear { prices: PriceIndex.after(elapsed + 1, inflation), budget: amount, cap }
    } else {
      none
    }

    year = plan_year(assets, states, budgets.first_year + elapsed, budget, prices, reserve, next)
    if year.reserve is some(movement) {
      reserve = Reserve { balance: movement.carried_out, cap: opening?.cap }
    }

    years.push(year)
  }

  years
}

// These say what mustn't happen to a planner, without reference to the tables.

// Deferred work is back the next year, more worn, no less urgent, and with its wait remembered.
pub proof fn deferred_work_comes_back(assets: [Asset], years: [Year], elapsed: Size, job: Job) {
  require is_history(years, assets)
  require elapsed + 1 < years.size and years[elapsed].plan.deferred.has(job)
  claim any again in years[elapsed + 1].jobs() {
    again.asset == job.asset
      and again.due_since == job.due_since
      and (again.condition < job.condition or again.condition == job.condition == 0)
      and if job.urgency is :critical { again.urgency is :critical }
  }

  spec year = years[elapsed]
  spec next = years[elapsed + 1]
  spec at = job.asset
  prove is_assessment(next.jobs(), assets, next.states, next.number, next.prices)
  prove at < assets.size and is_job_for(job, assets[at], year.states[at], year.number, year.prices)

  // The asset had just one job, so it wasn't renewed. It wears, and so it's still due.
  prove year.jobs().count(each => each.asset == at) == 1
  prove year.plan.deferred.count(each => each.asset == at) >= 1
  prove not year.plan.renewed.any(each => each.asset == at)
}

// No asset gets better unless its renewal was paid for.
pub proof fn nothing_mends_itself(assets: [Asset], years: [Year], elapsed: Size, at: Size) {
  require is_history(years, assets)
  require elapsed + 1 < years.size and at < assets.size
  claim years[elapsed + 1].states[at].condition <= years[elapsed].states[at].condition
    or years[elapsed].renews(at)
}

// A job's wait is neither made up nor cut short. Its asset was deferred in every year from
// `due_since` until now, and not in the year before that.
pub proof fn due_since_is_when_the_wait_began(
  assets: [Asset],
  years: [Year],
  elapsed: Size,
  job: Job,
) {
  require is_history(years, assets)
  require elapsed < years.size and years[elapsed].jobs().has(job)
  claim is_start_of_wait(job.due_since - years[0].number, years[..elapsed], job.asset)

  wait_is_tracked(assets, years, elapsed, job.asset)
}

// Whether the asset is deferred in `years[start]` and all that follow, but not in the one before.
pub spec fn is_start_of_wait(start: Int, years: [Year], at: Int) -> Bool {
  0 <= start <= years.size
    and every waited in start..years.size { years[waited].defers(at) }
    and (start == 0 or not years[start - 1].defers(at))
}

proof fn wait_is_tracked(assets: [Asset], years: [Year], elapsed: Size, at: Size) {
  require is_history(years, assets)
  require elapsed < years.size and at < assets.size

  spec since = years[elapsed].states[at].deferred_since else years[elapsed].number
  claim is_start_of_wait(since - years[0].number, years[..elapsed], at)

  if elapsed > 0 { wait_is_tracked(assets, years, elapsed - 1, at) }
}

// A job is promised if and only if the inventory promises its asset, and no earlier year renewed
// it. So a promise is never made up, forgotten or used twice.
pub proof fn promise_lasts_until_first_renewal(
  assets: [Asset],
  years: [Year],
  elapsed: Size,
  job: Job,
) {
  require is_history(years, assets)
  require elapsed < years.size and years[elapsed].jobs().has(job)
  claim job.is_promised == is_still_promised(assets, years[..elapsed], job.asset)

  promise_is_tracked(assets, years, elapsed, job.asset)
}

spec fn is_still_promised(assets: [Asset], earlier: [Year], at: Size) -> Bool {
  at < assets.size and assets[at].is_promised and not earlier.any(year => year.renews(at))
}

proof fn promise_is_tracked(assets: [Asset], years: [Year], elapsed: Size, at: Size) {
  require is_history(years, assets)
  require elapsed < years.size and at < assets.size
  claim years[elapsed].states[at].is_promised == is_still_promised(assets, years[..elapsed], at)

  if elapsed > 0 { promise_is_tracked(assets, years, elapsed - 1, at) }
}
