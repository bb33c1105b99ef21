// The jobs that compete for a year's money, and the order in which they get it.

import ./assets { Condition }
import ./money { Money }

// The groups are in the order that they get the money. A job in either of the last two is routine.
pub type Group =
  | critical    // The asset is safety-critical.
  | preventive  // The year is tight, and waiting would make the asset safety-critical.
  | ordinary

// The renewal of one asset, as it's assessed in one year.
pub data Job {
  asset: Size,  // This is a position in the inventory.
  condition: Condition,
  group: Group,
  due_since: Int,  // This is the year in which the job first came up.
  cost: Money,
  is_promised: Bool = false,
}

pub spec fn Job.is_routine(self) -> Bool { @group is not :critical }

pub spec fn Group.comes_before(self, other: Group) -> Bool {
  (self is :critical and other is not :critical) or (self is :preventive and other is :ordinary)
}

// Whether `a` has the better claim on the money. Each test only matters if those above it tie.
pub spec fn outranks(a: Job, b: Job) -> Bool {
  if a.group != b.group { return a.group.comes_before(b.group) }
  if a.is_promised != b.is_promised { return a.is_promised }
  if a.condition != b.condition { return a.condition < b.condition }
  if a.due_since != b.due_since { return a.due_since < b.due_since }
  if a.cost != b.cost { return a.cost < b.cost }
  a.asset < b.asset
}

pub spec fn is_in_rank_order(jobs: [Job]) -> Bool {
  every later in 0..jobs.size {
    every earlier in 0..later { not outranks(jobs[later], jobs[earlier]) }
  }
}

// Puts safety first, then prevention, promises, the worst condition, the longest wait, the lowest
// cost and the earliest in the inventory.
pub fn ranked(jobs: [Job]) -> List<Job> {
  claim is_permutation(result, jobs) and is_in_rank_order(result)

  // This follows from the claim above, but doesn't rely on `outranks`. So a slip that's made both
  // there and below still can't let a promise or a worse condition lift a job out of its group.
  claim every later in 0..result.size {
    every earlier in 0..later { not result[later].group.comes_before(result[earlier].group) }
  }

  jobs.sorted_by(job => {
    Job { asset, condition, group, due_since, cost, is_promised } = job
    (Int(group), not is_promised, condition, due_since, cost, asset)
  })
}

// These jobs, leaving out those that `job` outranks.
pub spec fn ahead_of(job: Job, jobs: [Job]) -> [Job] {
  jobs.filter(other => not outranks(job, other))
}

pub spec fn cents(jobs: [Job]) -> Int { jobs.sum(job => job.cost.units) }

pub spec fn critical_cents(jobs: [Job]) -> Int {
  jobs.sum(job => if job.group is :critical { job.cost.units } else { 0 })
}

pub spec fn critical_or_preventive_cents(jobs: [Job]) -> Int {
  jobs.sum(job => if job.group is :critical | :preventive { job.cost.units } else { 0 })
}

pub spec fn job_count(jobs: [Job], at: Int) -> Int { jobs.count(job => job.asset == at) }

// Whether these are jobs for different assets, out of this many.
pub spec fn are_separate(jobs: [Job], count: Int) -> Bool {
  every job in jobs { job.asset < count } and every at in 0..count { job_count(jobs, at) <= 1 }
}
