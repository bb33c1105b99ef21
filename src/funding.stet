// Decides which of one year's jobs its budget pays for.

import ./assets { Condition, Urgency }
import ./money { Money }

// The renewal of one asset, as it's assessed in one year.
pub data Job {
  asset: Size,  // This is a position in the inventory.
  condition: Condition,
  urgency: Urgency,
  due_since: Int,  // This is the year in which the job first came up.
  cost: Money,
}

// Both lists are in order of rank.
pub type Plan {
  pub readonly budget: Money,
  pub readonly unspent: Money,
  pub readonly renewed: List<Job>,
  pub readonly deferred: List<Job>,
}
  // No year spends more than its budget, since `unspent` can't be negative.
  claim cents(@renewed) + @unspent.units == @budget.units
  // Canceling all the routine work still wouldn't pay for an unfunded safety-critical job.
  claim every job in @deferred {
    if job.urgency is :critical { job.cost.units > @budget.units - critical_cents(@renewed) }
  }
  // Nothing waits that the unspent money could pay for.
  claim every job in @deferred { job.cost > @unspent }

pub spec fn cents(jobs: [Job]) -> Int { jobs.sum(job => job.cost.units) }

spec fn critical_cents(jobs: [Job]) -> Int {
  jobs.sum(job => if job.urgency is :critical { job.cost.units } else { 0 })
}

pub fn Plan.spent(self) -> Money {
  claim result.units == cents(@renewed) and result <= @budget

  @budget - @unspent
}

// Puts safety first, then the worst condition, the longest wait, the lowest cost and the earliest
// in the inventory.
fn ranked(jobs: [Job]) -> List<Job> {
  claim is_permutation(result, jobs)
  claim every i in 0..result.size {
    every j in 0..i {
      if result[i].urgency is :critical { result[j].urgency is :critical }
    }
  }

  jobs.sorted_by(
    job => (job.urgency is :routine, job.condition, job.due_since, job.cost, job.asset)
  )
}

// Goes down the ranking and funds each job that still fits. A job is never partly funded.
pub fn fund(jobs: [Job], budget: Money) -> Plan {
  claim result.budget == budget
  claim is_permutation(result.renewed + result.deferred, jobs)

  var renewed = List<Job>(), deferred = List<Job>(), unspent = budget
  queue = ranked(jobs)
  for at, job in queue {
    invariant is_permutation(renewed + deferred, queue[..at])
    invariant cents(renewed) + unspent.units == budget.units

    // While critical jobs are being decided, nothing has been spent on routine ones.
    invariant if at < queue.size and queue[at].urgency is :critical {
      critical_cents(renewed) == cents(renewed)
    }

    if job.cost <= unspent {
      unspent -= job.cost
      renewed.push(job)
    } else {
      deferred.push(job)
    }
  }

  Plan { budget, unspent, renewed, deferred }
}
