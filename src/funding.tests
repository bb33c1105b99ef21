fn routine(asset: Size, cost: Money) -> Job {
  Job { asset, condition: 30, urgency: :routine, due_since: 2027, cost }
}

fn critical(asset: Size, cost: Money) -> Job { Job { ..routine(asset, cost), urgency: :critical } }

fn renewed_assets(jobs: [Job], budget: Money) -> List<Size> {
  fund(jobs, budget).renewed.map(job => job.asset)
}

test "safety comes before routine work that's worse, older and cheaper" {
  worse = Job { ..routine(0, 10), condition: 0, due_since: 2020 }
  expect renewed_assets([worse, critical(1, 100)], 100) == [1]
}

test "equally urgent jobs go by condition, then wait, then cost, then position" {
  jobs = [
    routine(1, 20),
    routine(0, 20),
    routine(2, 10),
    Job { ..routine(3, 30), due_since: 2026 },
    Job { ..routine(4, 40), condition: 29.99 },
  ]
  expect renewed_assets(jobs, 1000) == [4, 3, 2, 0, 1]
}

test "a job that doesn't fit doesn't hold up those below it" {
  jobs = [Job { ..critical(0, 101), condition: 0 }, critical(1, 60), routine(2, 30), routine(3, 50)]
  plan = fund(jobs, 100)
  expect plan.renewed.map(job => job.asset) == [1, 2]
  expect plan.deferred.map(job => job.asset) == [0, 3]
  expect plan.spent() == 90 and plan.unspent == 10
}

test "a budget is spent to the cent, and no further" {
  expect renewed_assets([critical(0, 100)], 100) == [0]
  expect renewed_assets([critical(0, 100.01)], 100).is_empty()
  expect renewed_assets([routine(0, 0), critical(1, 0.01)], 0) == [0]
  expect fund([], 100).unspent == 100
}

test "the order in which jobs are given makes no difference" (jobs: List<Job>, budget: Money) {
  expect fund(jobs.reversed(), budget) == fund(jobs, budget)
}
