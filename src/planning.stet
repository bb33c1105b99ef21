// Plans one year: looks ahead, assesses the assets, funds what it can, and adds up what's left.

import ./assessment {
  TooCostly, assess, dearest_cents, is_assessment, marks_prevention, worst_case_cents,
}
import ./assets { Asset, State }
import ./funding { Deferral, Plan, fund, jobs_of }
import ./jobs { Job, are_separate, cents }
import ./money { Amount, Money, is_too_much }
import ./outlook {
  NextYear, is_outlook, is_truly_tight, look_ahead, next_safety_cents, outlook_is_true,
  true_shortfall,
}
import ./prices { PriceIndex }
import ./reserve { Movement, Reserve, carried_cents, total_funds }

// What a year has to work with, whatever state the park is in.
pub data Terms {
  number: Int,
  budget: Money,
  prices: PriceIndex,
  reserve: Reserve?,  // This is none in a forecast with no reserve.
  next: NextYear?,    // This is none with no reserve and in the last year.
}

pub data Year {
  number: Int,
  states: List<State>,  // There's one for each asset, in the inventory's order.
  prices: PriceIndex,
  budget: Money,
  plan: Plan,
  backlog: Money,
  reserve: Movement?,  // This is none in a forecast with no reserve.
  shortfall: Money,    // This is next year's, and is 0 with no reserve and in the last year.
  next: ProofOnly<NextYear?>,
}

pub spec fn Year.deferred_jobs(self) -> [Job] { jobs_of(@plan.deferred) }
pub spec fn Year.jobs(self) -> [Job] { @plan.renewed + @deferred_jobs() }
pub spec fn Year.renews(self, at: Int) -> Bool { @plan.renewed.any(job => job.asset == at) }
pub spec fn Year.defers(self, at: Int) -> Bool { @deferred_jobs().any(job => job.asset == at) }

// This year's budget and the reserve that it brings in add up to more than Money can hold.
pub data TooRich { year: Int }

fn total_cost(deferred: [Deferral]) -> Money? {
  claim if result is some(total) { total.units == cents(jobs_of(deferred)) }
  claim (result is none) == is_too_much(cents(jobs_of(deferred)))

  var total: Amount = 0
  for left in deferred { total = try total.checked_add(left.job.cost) }
  total
}

// Whether the year's funds are its budget and this reserve, and every cent of them is accounted
// for.
pub spec fn is_balanced(year: Year, reserve: Reserve?) -> Bool {
  Reserve { balance, cap } =
    reserve else return year.reserve is none and year.plan.funds == year.budget
  Movement { brought_in, carried_out, lapsed } = year.reserve else return false
  brought_in == balance
    and year.plan.funds.units == year.budget.units + brought_in.units
    and year.plan.funds.units == cents(year.plan.renewed) + carried_out.units + lapsed.units
    and carried_out.units == carried_cents(year.plan.unspent.units, cap)
}

// Whether the plan looked ahead to `year.next`, if there's one, and its preventive jobs and its
// shortfall are the true ones.
pub spec fn looks_ahead(year: Year, assets: [Asset]) -> Bool {
  is_tight_year = is_truly_tight(assets, year.states, year.next)
  if not marks_prevention(year.jobs(), assets, is_tight_year) { return false }

  next = year.next else return year.plan.outlook is none and year.shortfall == 0
  year.plan.outlook is some(outlook)
    and is_outlook(outlook, assets, year.states, next)
    and year.shortfall.units
      == true_shortfall(assets, year.states, year.plan.renewed, year.plan.funds, next)
}

proof fn safety_is_within_worst_case(
  assets: [Asset],
  states: [State],
  jobs: [Job],
  prices: PriceIndex,
) {
  require states.size == assets.size
  claim next_safety_cents(assets, states, jobs, prices) <= worst_case_cents(assets, prices)

  prove worst_case_cents(assets, prices)
    == range_list(0, assets.size).sum(at => dearest_cents(assets[at], prices))
}

proof fn shortfall_is_true(assets: [Asset], states: [State], plan: Plan, next: NextYear?) {
  require are_separate(plan.renewed, assets.size)
  require if next is some(ahead) {
    plan.outlook is some(outlook) and is_outlook(outlook, assets, states, ahead)
  }

  claim if next is some(ahead) {
    plan.shortfall.value() == true_shortfall(assets, states, plan.renewed, plan.funds, ahead)
      and plan.shortfall.value() <= worst_case_cents(assets, ahead.prices)
  }

  if next is some(ahead) and plan.outlook is some(outlook) {
    outlook_is_true(outlook, assets, states, plan.renewed, plan.funds, ahead)
    safety_is_within_worst_case(assets, states, plan.renewed, ahead.prices)
  }
}

pub fn plan_year(assets: [Asset], take states: List<State>, terms: Terms) -> Year {
  claim if succeeds {
    result.number == terms.number
      and result.states == states
      and result.budget == terms.budget
      and result.prices == terms.prices
      and is_balanced(result, terms.reserve)
      and result.next == terms.next
      and looks_ahead(result, assets)
      and result.backlog.units == cents(result.deferred_jobs())
      and is_assessment(result.jobs(), assets, states, terms.number, terms.prices)
  }

  claim if fails TooCostly(costly) {
    (costly.year == terms.number and is_too_much(worst_case_cents(assets, terms.prices)))
      or (costly.year == terms.number + 1
        and terms.next is some(ahead)
        and is_too_much(worst_case_cents(assets, ahead.prices)))
  }

  claim if fails TooRich(rich) {
    rich.year == terms.number
      and terms.reserve is some(opening)
      and is_too_much(terms.budget.units + opening.balance.units)
  }

  Terms { number, budget, prices, reserve, next } = terms
  funds = total_funds(budget, reserve) else fail TooRich { year: number }
  outlook = next.map(ahead => look_ahead(assets, states, ahead))
  is_tight_year = outlook?.is_tight() else false
  plan = fund(assess(assets, states, number, prices, is_tight_year), funds, outlook)
  backlog = total_cost(plan.deferred) else fail TooCostly { year: number }
  proof shortfall_is_true(assets, states, plan, next)
  shortfall = Amount.units(plan.shortfall.to_int() else fail TooCostly { year: number + 1 })
  movement = reserve.map(opening => opening.movement(plan.unspent))
  Year {
    number,
    states,
    prices,
    budget,
    plan,
    backlog,
    reserve: movement,
    shortfall,
    next: proof_only(next),
  }
}
