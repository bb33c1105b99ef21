// Runs the years in turn, handing the assets' states and the reserve from each one to the next.

import ./assessment { TooCostly, worst_case_cents }
import ./assets { Asset, State }
import ./history { is_history }
import ./jobs { cents }
import ./money { Money, is_too_much }
import ./outlook { NextYear }
import ./planning { Terms, TooRich, Year, is_balanced, looks_ahead, plan_year }
import ./prices { Inflation, PriceIndex }
import ./reserve { Reserve }
import ./wear { states_after }

pub type CalendarYear = Int where 1 <= it <= 9999

// One amount for each year from `first_year` on, in that year's own money.
pub data Budgets { first_year: CalendarYear, amounts: List<Money> }

// The reserve that's left after these years, which is just what the last of them carried out.
spec fn reserve_after(years: [Year], opening: Reserve?) -> Reserve? {
  if years.size == 0 { return opening }
  Reserve { balance: (try years[years.size - 1].reserve).carried_out, cap: (try opening).cap }
}

// Whether a year with a reserve knows the next one's prices and budget, unless it's the last.
spec fn is_next(
  next: NextYear?,
  elapsed: Int,
  budgets: Budgets,
  inflation: Inflation,
  opening: Reserve?,
) -> Bool {
  has_next = opening is not none and 0 < elapsed + 1 < budgets.amounts.size
  NextYear { prices, budget, cap } = next else return not has_next
  has_next
    and prices.is_after(elapsed + 1, inflation)
    and budget == budgets.amounts[elapsed + 1]
    and cap == opening?.cap
}

// Whether these are the first years of the forecast.
pub spec fn is_forecast(
  years: [Year],
  assets: [Asset],
  budgets: Budgets,
  inflation: Inflation,
  opening: Reserve?,
) -> Bool {
  is_history(years, assets)
    and years.size <= budgets.amounts.size
    and every elapsed in 0..years.size {
      year = years[elapsed]
      year.number == budgets.first_year + elapsed
        and year.budget == budgets.amounts[elapsed]
        and (year.reserve is none) == (opening is none)
        and is_balanced(year, reserve_after(years[..elapsed], opening))
        and year.backlog.units == cents(year.deferred_jobs())
        and year.prices.is_after(elapsed, inflation)
        and is_next(year.next, elapsed, budgets, inflation, opening)
        and looks_ahead(year, assets)
    }
}

// The terms of the year that's `elapsed` after the first, which begins with this reserve.
fn terms_for(elapsed: Size, budgets: Budgets, inflation: Inflation, reserve: Reserve?) -> Terms {
  require elapsed < budgets.amounts.size

  next: NextYear? = if reserve is some(Reserve { cap, .. })
      and budgets.amounts.get(elapsed + 1) is some(budget) {
    NextYear { prices: PriceIndex.after(elapsed + 1, inflation), budget, cap }
  } else {
    none
  }

  Terms {
    number: budgets.first_year + elapsed,
    budget: budgets.amounts[elapsed],
    prices: PriceIndex.after(elapsed, inflation),
    reserve,
    next,
  }
}

pub fn forecast(
  assets: [Asset],
  budgets: Budgets,
  inflation: Inflation,
  opening: Reserve? = none,
) -> List<Year> {
  claim if succeeds {
    is_forecast(result, assets, budgets, inflation, opening) and result.size == budgets.amounts.size
  }

  // No real park is refused. It takes a year in which renewing all of it could cost more than Money
  // can hold.
  claim if fails TooCostly(costly) {
    elapsed = costly.year - budgets.first_year
    0 <= elapsed < budgets.amounts.size
      and is_too_much(worst_case_cents(assets, PriceIndex.after(elapsed, inflation)))
  }

  // Or it takes a reserve whose opening balance and budgets so far add up to more than that.
  claim if fails TooRich(rich) {
    elapsed = rich.year - budgets.first_year
    0 <= elapsed < budgets.amounts.size
      and opening is some(first)
      and is_too_much(
        first.balance.units + budgets.amounts[..elapsed + 1].sum(amount => amount.units)
      )
  }

  claim never panics except ["deep recursion"]  // `big` multiplies and divides by halves.
  claim terminates

  var years = List<Year>(), reserve = opening
  for elapsed in 0..budgets.amounts.size {
    invariant years.size == elapsed and is_forecast(years, assets, budgets, inflation, opening)
    invariant reserve == reserve_after(years, opening)
    invariant (reserve is none) == (opening is none)
    invariant (reserve?.balance else 0).units
      <= (opening?.balance else 0).units + budgets.amounts[..elapsed].sum(amount => amount.units)

    states = match years.last() {
      some(previous) => states_after(assets, previous)
      none =>
        assets.map(asset => State { condition: asset.condition, is_promised: asset.is_promised })
    }

    year = plan_year(assets, states, terms_for(elapsed, budgets, inflation, reserve))
    if reserve is some(held) and year.reserve is some(movement) { reserve = held.after(movement) }
    years.push(year)
  }

  years
}
