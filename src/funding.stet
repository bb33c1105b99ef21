// Decides which of one year's jobs its funds pay for.

import ./assets { Condition, Urgency }
import ./money { Money }

// The renewal of one asset, as it's assessed in one year.
pub data Job {
  asset: Size,  // This is a position in the inventory.
  condition: Condition,
  urgency: Urgency,
  due_since: Int,  // This is the year in which the job first came up.
  cost: Money,
}

// Whether `a` has the better claim on the money. Each test only matters if those above it tie.
spec fn outranks(a: Job, b: Job) -> Bool {
  if a.urgency != b.urgency { return a.urgency is :critical }
  if a.condition != b.condition { return a.condition < b.condition }
  if a.due_since != b.due_since { return a.due_since < b.due_since }
  if a.cost != b.cost { return a.cost < b.cost }
  a.asset < b.asset
}

spec fn is_in_rank_order(jobs: [Job]) -> Bool {
  every later in 0..jobs.size {
    every earlier in 0..later { not outranks(jobs[later], jobs[earlier]) }
  }
}

pub type Plan {
  pub readonly funds: Money,  // This is the budget, plus any reserve that was brought in.
  pub readonly unspent: Money,
  pub readonly renewed: List<Job>,
  pub readonly deferred: List<Job>,
}
  // No year spends more than its funds, since `unspent` can't be negative.
  claim cents(@renewed) + @unspent.units == @funds.units
  // Canceling all the routine work still wouldn't pay for an unfunded safety-critical job.
  claim every job in @deferred {
    if job.urgency is :critical { job.cost.units > @funds.units - critical_cents(@renewed) }
  }
  // Nothing waits that the unspent money could pay for.
  claim every job in @deferred { job.cost > @unspent }
  // Nor does a job wait that fitted when its turn came. With the first claim, that leaves no choice
  // of what to fund.
  claim every job in @deferred {
    job.cost.units > @funds.units - cents_ahead_of(job, @renewed)
  }
  claim is_in_rank_order(@renewed) and is_in_rank_order(@deferred)

pub spec fn cents(jobs: [Job]) -> Int { jobs.sum(job => job.cost.units) }

spec fn critical_cents(jobs: [Job]) -> Int {
  jobs.sum(job => if job.urgency is :critical { job.cost.units } else { 0 })
}

// What these jobs cost, leaving out those that `job` outranks.
spec fn cents_ahead_of(job: Job, jobs: [Job]) -> Int {
  jobs.sum(other => if outranks(job, other) { 0 } else { other.cost.units })
}

pub fn Plan.spent(self) -> Money {
  claim result.units == cents(@renewed) and result <= @funds

  @funds - @unspent
}

// Puts safety first, then the worst condition, the longest wait, the lowest cost and the earliest
// in the inventory.
fn ranked(jobs: [Job]) -> List<Job> {
  claim is_permutation(result, jobs) and is_in_rank_order(result)
  claim every i in 0..result.size {
    every j in 0..i {
      if result[i].urgency is :critical { result[j].urgency is :critical }
    }
  }

  jobs.sorted_by(
    job => (job.urgency is :routine, job.condition, job.due_since, job.cost, job.asset)
  )
}

// Goes down the ranking and funds each job that still fits. A job is never partly funded.
pub fn fund(jobs: [Job], funds: Money) -> Plan {
  claim result.funds == funds
  claim is_permutation(result.renewed + result.deferred, jobs)

  var renewed = List<Job>(), deferred = List<Job>(), unspent = funds
  queue = ranked(jobs)
  for at, job in queue {
    invariant is_permutation(renewed + deferred, queue[..at])
    invariant cents(renewed) + unspent.units == funds.units

    invariant is_in_rank_order(renewed) and is_in_rank_order(deferred)
    invariant every waiting in at..queue.size {
      every decided in renewed { not outranks(queue[waiting], decided) }
        and every decided in deferred { not outranks(queue[waiting], decided) }
    }

    invariant every waiting in at..queue.size {
      cents_ahead_of(queue[waiting], renewed) == cents(renewed)
    }

    invariant every left in deferred {
      left.cost.units > funds.units - cents_ahead_of(left, renewed)
    }

    // While critical jobs are being decided, nothing has been spent on routine ones.
    invariant if at < queue.size and queue[at].urgency is :critical {
      critical_cents(renewed) == cents(renewed)
    }

    if job.cost <= unspent {
      unspent -= job.cost
      renewed.push(job)
    } else {
      deferred.push(job)
    }
  }

  Plan { funds, unspent, renewed, deferred }
}

// An asset is never left for one that's no more of a danger, in better condition and no cheaper.
pub proof fn worse_is_not_passed_over(plan: Plan, left: Job, chosen: Job) {
  require plan.deferred.has(left) and plan.renewed.has(chosen)
  require left.urgency is :critical or chosen.urgency is :routine
  require left.condition < chosen.condition
  claim chosen.cost < left.cost
}
