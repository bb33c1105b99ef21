import ./jobs { Group }

fn routine(asset: Size, cost: Money) -> Job {
  Job { asset, condition: 30, group: :ordinary, due_since: 2027, cost }
}

fn critical(asset: Size, cost: Money) -> Job { Job { ..routine(asset, cost), group: :critical } }

fn promised(job: Job) -> Job { Job { ..job, is_promised: true } }

fn preventive(job: Job) -> Job { Job { ..job, group: :preventive } }

fn held_back(job: Job) -> Deferral { Deferral { job, reason: :held_back } }

fn does_not_fit(job: Job) -> Deferral { Deferral { job, reason: :does_not_fit } }

fn renewed_assets(jobs: [Job], budget: Money) -> List<Size> {
  fund(jobs, budget).renewed.map(job => job.asset)
}

test "safety comes before routine work that's worse, older and cheaper" {
  worse = Job { ..routine(0, 10), condition: 0, due_since: 2020 }
  expect renewed_assets([worse, critical(1, 100)], 100) == [1]
}

test "jobs in one group go by condition, then wait, then cost, then position" {
  jobs = [
    routine(1, 20),
    routine(0, 20),
    routine(2, 10),
    Job { ..routine(3, 30), due_since: 2026 },
    Job { ..routine(4, 40), condition: 29.99 },
  ]
  expect renewed_assets(jobs, 1000) == [4, 3, 2, 0, 1]
  expect renewed_assets(jobs.map(promised), 1000) == [4, 3, 2, 0, 1]
}

test "a promised job comes before one in its group that's worse, older and cheaper" {
  group = each(Group.all)
  worse = Job { ..routine(0, 10), group, condition: 0, due_since: 2020 }
  expect renewed_assets([worse, promised(Job { ..routine(1, 100), group })], 100) == [1]
}

test "safety comes before promised routine work" {
  jobs = [promised(routine(0, 10)), critical(1, 100)]
  expect renewed_assets(jobs, 100) == [1]
  expect renewed_assets(jobs, 110) == [1, 0]
}

test "preventive jobs rank between safety and the rest, and promises order each group" {
  jobs = [
    Job { ..routine(0, 1), condition: 0 },
    promised(routine(1, 2)),
    preventive(routine(2, 3)),
    promised(preventive(routine(3, 4))),
    critical(4, 5),
    promised(critical(5, 6)),
  ]
  expect renewed_assets(jobs, 100) == [5, 4, 3, 2, 1, 0]
}

test "a promised job that doesn't fit is deferred, and doesn't hold up those below it" {
  plan = fund([routine(0, 60), routine(1, 50), promised(routine(2, 100.01))], 100)
  expect plan.renewed.map(job => job.asset) == [1]
  expect plan.deferred.map(left => left.job.asset) == [2, 0]
}

test "a job that doesn't fit doesn't hold up those below it" {
  jobs = [Job { ..critical(0, 101), condition: 0 }, critical(1, 60), routine(2, 30), routine(3, 50)]
  plan = fund(jobs, 100)
  expect plan.renewed.map(job => job.asset) == [1, 2]
  expect plan.deferred.map(left => left.job.asset) == [0, 3]
  expect plan.spent() == 90 and plan.unspent == 10
}

test "a budget is spent to the cent, and no further" {
  expect renewed_assets([critical(0, 100)], 100) == [0]
  expect renewed_assets([critical(0, 100.01)], 100).is_empty()
  expect renewed_assets([routine(0, 0), critical(1, 0.01)], 0) == [0]
  expect fund([], 100).unspent == 100
}

// A Plan has no `==`, because of its proof-only field.
fn Plan.fields(self) -> (Money, Money, List<Job>, List<Deferral>, Integer) {
  (@funds, @unspent, @renewed, @deferred, @shortfall)
}

test "the order in which jobs are given makes no difference" (jobs: List<Job>, budget: Money) {
  expect fund(jobs.reversed(), budget).fields() == fund(jobs, budget).fields()
}

// `gap` and `spared` are in whole units of money.
fn looking_ahead(gap: Int, spared: [Int], cap: Money? = none) -> Outlook {
  Outlook {
    gap: Integer.from_int(gap * 100),
    spared: spared.map(each => Integer.from_int(each * 100)),
    cap,
  }
}

test "routine work is held back if next year's safety work needs the money" {
  plan = fund([routine(0, 40), routine(1, 0.01), routine(2, 70)], 100, looking_ahead(60, [0, 0, 0]))
  expect plan.renewed == [routine(1, 0.01)]
  expect plan.deferred == [held_back(routine(0, 40)), held_back(routine(2, 70))]
  expect plan.shortfall.is_zero()

  exact = fund([routine(0, 40), routine(1, 70)], 100, looking_ahead(60, [0, 0]))
  expect exact.renewed == [routine(0, 40)] and exact.deferred == [does_not_fit(routine(1, 70))]
}

test "a promised routine job is held back like any other, but has first call on what's spare" {
  jobs = [routine(0, 10), promised(routine(1, 40)), promised(routine(2, 50))]
  plan = fund(jobs, 100, looking_ahead(60, [0, 0, 0]))
  expect plan.renewed == [jobs[1]]
  expect plan.deferred == [held_back(jobs[2]), held_back(jobs[0])]
}

test "safety work goes ahead, whatever it leaves for next year" {
  plan = fund([critical(0, 90)], 100, looking_ahead(60, [0]))
  expect plan.spent() == 90 and plan.shortfall.to_int() == 5000
}

test "routine work may use money that would lapse anyway" {
  plan = fund([routine(0, 30), routine(1, 31)], 100, looking_ahead(500, [0, 0], cap: 70))
  expect plan.renewed == [routine(0, 30)] and plan.deferred == [held_back(routine(1, 31))]
}

test "a job goes ahead if it spares next year at least its own cost" {
  expect fund([routine(0, 50)], 100, looking_ahead(500, [50])).spent() == 50
  expect fund([routine(0, 50.01)], 100, looking_ahead(500, [50])).deferred
    == [held_back(routine(0, 50.01))]
}

test "a preventive job is held back like any other, and doesn't hold up those below it" {
  jobs = [routine(0, 10), preventive(routine(1, 50))]
  plan = fund(jobs, 100, looking_ahead(80, [0, 20]))
  expect plan.renewed == [jobs[0]] and plan.deferred == [held_back(jobs[1])]
}

test "a job that's held back isn't looked at again when a later one ends the shortfall" {
  plan =
    fund([routine(0, 10), routine(1, 20), routine(2, 30)], 100, looking_ahead(500, [0, 500, 0]))
  expect plan.deferred == [held_back(routine(0, 10))]
  expect plan.unspent == 50 and plan.shortfall.is_zero()
}
