// Finds the runs of years in which safety-critical work goes unfunded.

import ./assets { Asset }
import ./funding { Plan, jobs_of }
import ./history { deferred_work_comes_back, due_since_is_when_the_wait_began, is_history }
import ./jobs { Job }
import ./planning { Year }

pub fn unfunded_critical(plan: Plan) -> List<Job> {
  claim every job in jobs_of(plan.deferred) { result.has(job) == (job.group is :critical) }
  claim every job in result { jobs_of(plan.deferred).has(job) }
  claim result.size == jobs_of(plan.deferred).count(job => job.group is :critical)

  plan.deferred.filter_map(left => if left.job.group is :critical { left.job } else { none })
}

// A run of years in which one job was safety-critical and unfunded. `job` is as in the last of
// them.
pub data Exposure { first_year: Int, last_year: Int, job: Job }

pub spec fn Exposure.covers(self, year: Year, job: Job) -> Bool {
  @job.asset == job.asset
    and @job.due_since == job.due_since
    and @first_year <= year.number <= @last_year
}

spec fn leaves_unsafe(year: Year, at: Int) -> Bool {
  year.deferred_jobs().any(job => job.asset == at and job.group is :critical)
}

// Whether the asset really is left unsafe in each of these years.
pub spec fn Exposure.is_real(self, years: [Year]) -> Bool {
  if years.size == 0 { return false }
  first = @first_year - years[0].number
  last = @last_year - years[0].number
  0 <= first <= last < years.size
    and @job.group is :critical
    and years[last].deferred_jobs().has(@job)
    and every elapsed in first..last { leaves_unsafe(years[elapsed], @job.asset) }
}

// Whether it lasts to the end of the forecast, or else the asset is renewed in the very next year.
pub spec fn Exposure.ends_only_by_renewal(self, years: [Year]) -> Bool {
  every elapsed in 0..years.size {
    if years[elapsed].number == @last_year + 1 { years[elapsed].renews(@job.asset) }
  }
}

// Whether these cover every safety-critical job that goes unfunded, and each of them is true.
pub spec fn are_all_exposures(found: [Exposure], years: [Year]) -> Bool {
  every year in years {
    every job in year.deferred_jobs() {
      if job.group is :critical { found.any(exposure => exposure.covers(year, job)) }
    }
  }
    and every exposure in found {
      exposure.is_real(years) and exposure.ends_only_by_renewal(years)
    }
}

// These come in the order that they began.
pub fn exposures(years: [Year], assets: ProofOnly<[Asset]>) -> List<Exposure> {
  proved require is_history(years, assets)
  claim are_all_exposures(result, years)

  // An asset that's renewed and wears out again has a new job, with a later `due_since`.
  var by_job = Map<(Size, Int), Exposure>()
  for elapsed, year in years {
    invariant are_real(by_job, years, elapsed)
    invariant every done in 0..elapsed {
      are_noted(by_job, years[done], years[done].deferred_jobs())
    }

    unfunded = unfunded_critical(year.plan)
    for at, job in unfunded {
      invariant are_real(by_job, years, elapsed + 1)
      invariant every done in 0..elapsed {
        are_noted(by_job, years[done], years[done].deferred_jobs())
      }

      invariant are_noted(by_job, year, unfunded[..at])

      key = (job.asset, job.due_since)
      first_year = by_job.get(key)?.first_year else year.number
      prove Exposure { first_year, last_year: year.number, job }.is_real(years) by {
        if by_job.get(key) is some(so_far) { run_is_unbroken(assets, years, so_far, elapsed, job) }
      }

      by_job[key] = Exposure { first_year, last_year: year.number, job }
    }
  }

  prove every _, exposure in by_job { exposure.ends_only_by_renewal(years) } by {
    only_renewal_ends_a_run(assets, years, by_job, exposure)
  }

  by_job.values()
}

// Whether each exposure is real, is filed under its job, and ends in the first `count` years.
spec fn are_real(by_job: Map<(Size, Int), Exposure>, years: [Year], count: Int) -> Bool {
  every key, exposure in by_job {
    key == (exposure.job.asset, exposure.job.due_since)
      and exposure.is_real(years)
      and exposure.last_year < years[0].number + count
  }
}

// Whether each of these jobs that's safety-critical has an exposure that covers this year.
spec fn are_noted(by_job: Map<(Size, Int), Exposure>, year: Year, jobs: [Job]) -> Bool {
  every job in jobs {
    if job.group is :critical {
      by_job.get((job.asset, job.due_since)) is some(exposure) and exposure.covers(year, job)
    }
  }
}

// A job that's unfunded again has been unsafe in all the years between.
proof fn run_is_unbroken(
  assets: [Asset],
  years: [Year],
  so_far: Exposure,
  elapsed: Size,
  job: Job,
) {
  require is_history(years, assets) and so_far.is_real(years)
  require elapsed < years.size and so_far.last_year <= years[elapsed].number
  require years[elapsed].deferred_jobs().has(job)
  require job.asset == so_far.job.asset and job.due_since == so_far.job.due_since

  spec last = so_far.last_year - years[0].number
  claim every between in last..elapsed { leaves_unsafe(years[between], job.asset) }

  due_since_is_when_the_wait_began(assets, years, last, so_far.job)
  due_since_is_when_the_wait_began(assets, years, elapsed, job)
  stays_unsafe(assets, years, last, elapsed, job.asset)
}

proof fn stays_unsafe(assets: [Asset], years: [Year], from: Size, to: Size, at: Size) {
  require is_history(years, assets) and from <= to < years.size and leaves_unsafe(years[from], at)
  require every between in from..to { years[between].defers(at) }
  claim every between in from..to { leaves_unsafe(years[between], at) }
  decreases to - from

  if from + 1 < to {
    unsafe_again(assets, years, from, at)
    stays_unsafe(assets, years, from + 1, to, at)
  }
}

proof fn unsafe_again(assets: [Asset], years: [Year], elapsed: Size, at: Size) {
  require is_history(years, assets) and elapsed + 1 < years.size
  require leaves_unsafe(years[elapsed], at) and years[elapsed + 1].defers(at)
  claim leaves_unsafe(years[elapsed + 1], at)

  if years[elapsed].deferred_jobs().first_where(job => job.asset == at and job.group is :critical)
      is some(job) {
    deferred_work_comes_back(assets, years, elapsed, job)
  }
}

// The job comes back in the next year, still critical. Had it been deferred, the run would go on.
proof fn only_renewal_ends_a_run(
  assets: [Asset],
  years: [Year],
  by_job: Map<(Size, Int), Exposure>,
  exposure: Exposure,
) {
  require is_history(years, assets) and exposure.is_real(years)
  require by_job.get((exposure.job.asset, exposure.job.due_since)) == exposure
  require every done in 0..years.size {
    are_noted(by_job, years[done], years[done].deferred_jobs())
  }

  claim exposure.ends_only_by_renewal(years)

  spec last = exposure.last_year - years[0].number
  if last + 1 < years.size { deferred_work_comes_back(assets, years, last, exposure.job) }
}
