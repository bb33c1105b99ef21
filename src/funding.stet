// Decides which of one year's jobs its funds pay for.

import big { Integer }
import ./jobs {
  Job, ahead_of, cents, critical_cents, critical_or_preventive_cents, is_in_rank_order, outranks,
  ranked,
}
import ./money { Money }
import ./outlook { Outlook, gap_after, shortfall, shortfall_after }

pub type Reason =
  | does_not_fit  // The money that was left at its turn didn't cover it.
  | held_back     // It fitted, but would have made next year's shortfall larger.

// A job that has to wait, and why.
pub data Deferral { job: Job, reason: Reason }

pub spec fn jobs_of(deferrals: [Deferral]) -> [Job] { deferrals.map(deferral => deferral.job) }

pub type Plan {
  pub readonly funds: Money,  // This is the budget, plus any reserve that was brought in.
  pub readonly unspent: Money,
  pub readonly renewed: List<Job>,
  pub readonly deferred: List<Deferral>,
  pub readonly shortfall: Integer,  // This is next year's, in cents.
  pub readonly outlook: ProofOnly<Outlook?>,
}
  // No year spends more than its funds, since `unspent` can't be negative.
  claim cents(@renewed) + @unspent.units == @funds.units
  // Canceling all the routine work still wouldn't pay for an unfunded safety-critical job.
  claim every left in @deferred {
    if left.job.group is :critical {
      left.job.cost.units > @funds.units - critical_cents(@renewed)
    }
  }
  // Nor would canceling the ordinary jobs pay for a preventive one that isn't held back.
  claim every left in @deferred {
    if left.job.group is :preventive and left.reason is not :held_back {
      left.job.cost.units > @funds.units - critical_or_preventive_cents(@renewed)
    }
  }
  // Unless it's held back, nothing waits that the unspent money could pay for.
  claim every left in @deferred { left.reason is :held_back or left.job.cost > @unspent }
  // A job that waits is held back if it fitted when its turn came, and it had to be.
  claim every left in @deferred { waits_rightly(left, @renewed, @funds, @outlook) }
  // No job went ahead that had to be held back. With the claims above, that leaves no choice of
  // what to fund.
  claim every at, job in @renewed { not harms_next_year(job, @renewed[..at], @funds, @outlook) }
  claim @shortfall.value() == shortfall_after(@renewed, @funds, @outlook)
  claim is_in_rank_order(@renewed) and is_in_rank_order(jobs_of(@deferred))

// Whether it's a routine job that would make next year's shortfall larger than `earlier` leave it.
spec fn harms_next_year(job: Job, earlier: [Job], funds: Money, outlook: Outlook?) -> Bool {
  job.is_routine()
    and shortfall_after(earlier + [job], funds, outlook) > shortfall_after(earlier, funds, outlook)
}

// Whether the job didn't fit at its turn, or else fitted and is held back for next year's sake.
spec fn waits_rightly(left: Deferral, renewed: [Job], funds: Money, outlook: Outlook?) -> Bool {
  earlier = ahead_of(left.job, renewed)
  fits = left.job.cost.units <= funds.units - cents(earlier)
  match left.reason {
    :does_not_fit => not fits
    :held_back => fits and harms_next_year(left.job, earlier, funds, outlook)
  }
}

pub fn Plan.spent(self) -> Money {
  claim result.units == cents(@renewed) and result <= @funds

  @funds - @unspent
}

// Returns none if the job goes ahead. `unspent` and `gap` are as the jobs before it have left them.
fn reason_to_wait(job: Job, unspent: Money, gap: Integer, outlook: Outlook?) -> Reason? {
  if job.cost > unspent { return :does_not_fit }
  if job.group is :critical { return none }

  Outlook { spared, cap, .. } = outlook else return none
  if_funded = shortfall(gap.sub(spared[job.asset]), unspent - job.cost, cap)
  if if_funded.compare(shortfall(gap, unspent, cap)) > 0 { :held_back } else { none }
}

// Goes down the ranking, and funds each job in full unless it has a reason to wait. Each job gets
// one turn. With no outlook, nothing is held back.
pub fn fund(jobs: [Job], funds: Money, outlook: Outlook? = none) -> Plan {
  require if outlook is some(next) {
    every job in jobs { job.asset < next.spared.size }
  }

  claim result.funds == funds and result.outlook == outlook
  claim is_permutation(result.renewed + jobs_of(result.deferred), jobs)

  var renewed = List<Job>(), deferred = List<Deferral>(), unspent = funds
  var gap = outlook?.gap else Integer.from_int(0)
  queue = ranked(jobs)
  for at, job in queue {
    invariant is_permutation(renewed + jobs_of(deferred), queue[..at])
    invariant cents(renewed) + unspent.units == funds.units

    invariant every waiting in at..queue.size {
      every decided in renewed { not outranks(queue[waiting], decided) }
        and every left in deferred { not outranks(queue[waiting], left.job) }
    }

    invariant every left in deferred { waits_rightly(left, renewed, funds, outlook) }
    invariant every left in deferred { left.reason is :held_back or left.job.cost > unspent }

    invariant gap.value() == if outlook is some(next) { gap_after(renewed, next) } else { 0 }

    // While critical jobs are being decided, nothing has been spent on routine ones.
    invariant if at < queue.size and queue[at].group is :critical {
      critical_cents(renewed) == cents(renewed)
    }

    // Nor has anything been spent on ordinary jobs, until their turn comes.
    invariant if at < queue.size and queue[at].group is not :ordinary {
      critical_or_preventive_cents(renewed) == cents(renewed)
    }

    prove ahead_of(job, renewed) == renewed
    if reason_to_wait(job, unspent, gap, outlook) is some(reason) {
      deferred.push(Deferral { job, reason })
    } else {
      unspent -= job.cost
      if outlook is some(next) { gap = gap.sub(next.spared[job.asset]) }
      renewed.push(job)
    }
  }

  Plan {
    funds,
    unspent,
    renewed,
    deferred,
    shortfall: shortfall(gap, unspent, outlook?.cap),
    outlook: proof_only(outlook),
  }
}

// Unless it's held back, a job with the better case waits only for one that's cheaper, or that's in
// an earlier group.
pub proof fn is_passed_over_only_for_cheaper_work(plan: Plan, left: Job, chosen: Job) {
  require plan.deferred.has(Deferral { job: left, reason: :does_not_fit })
  require plan.renewed.has(chosen) and not chosen.group.comes_before(left.group)

  // A promise is the better case.
  claim if left.is_promised and not chosen.is_promised { chosen.cost < left.cost }

  // So is a worse condition. Only a promise can outweigh that, and only within a group.
  spec is_outweighed = left.group == chosen.group and chosen.is_promised and not left.is_promised
  claim if left.condition < chosen.condition and not is_outweighed { chosen.cost < left.cost }
}

// Safety work is never held back, and nor is anything in a year that doesn't look ahead.
pub proof fn only_routine_work_is_held_back(plan: Plan, left: Deferral) {
  require plan.deferred.has(left) and left.reason is :held_back
  claim left.job.is_routine() and plan.outlook is not none
}

// Safety work goes unfunded exactly when the funds can't pay for all of it.
pub proof fn safety_waits_only_for_money(plan: Plan) {
  claim jobs_of(plan.deferred).any(job => job.group is :critical)
    == (critical_cents(plan.renewed + jobs_of(plan.deferred)) > plan.funds.units)
}
