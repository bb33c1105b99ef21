// What mustn't happen to a planner over the years, whatever the tables say. These are proofs, and
// none of them runs. Those about the reserve are in src/saving.stet.

import ./assessment { is_assessment, is_job_for }
import ./assets { Asset, State }
import ./jobs { Job }
import ./planning { Year }
import ./wear { leads_to }

// Whether these years start from the inventory, and each follows from the one before.
pub spec fn is_history(years: [Year], assets: [Asset]) -> Bool {
  every elapsed in 0..years.size {
    year = years[elapsed]
    year.number == years[0].number + elapsed
      and is_assessment(year.jobs(), assets, year.states, year.number, year.prices)
      and if elapsed == 0 {
        every at in 0..assets.size {
          year.states[at]
            == State { condition: assets[at].condition, is_promised: assets[at].is_promised }
        }
      } else {
        leads_to(assets, years[elapsed - 1], year.states)
      }
  }
}

// Deferred work is back the next year, more worn, no less urgent, and with its wait remembered.
pub proof fn deferred_work_comes_back(assets: [Asset], years: [Year], elapsed: Size, job: Job) {
  require is_history(years, assets)
  require elapsed + 1 < years.size and years[elapsed].deferred_jobs().has(job)
  claim any again in years[elapsed + 1].jobs() {
    again.asset == job.asset
      and again.due_since == job.due_since
      and (again.condition < job.condition or again.condition == job.condition == 0)
      and if job.group is :critical { again.group is :critical }
  }

  spec year = years[elapsed]
  spec next = years[elapsed + 1]
  spec at = job.asset
  prove is_assessment(next.jobs(), assets, next.states, next.number, next.prices)
  prove at < assets.size and is_job_for(job, assets[at], year.states[at], year.number, year.prices)

  // The asset had just one job, so it wasn't renewed. It wears, and so it's still due.
  prove year.jobs().count(each => each.asset == at) == 1
  prove year.deferred_jobs().count(each => each.asset == at) >= 1
  prove not year.plan.renewed.any(each => each.asset == at)
}

// No asset gets better unless its renewal was paid for.
pub proof fn nothing_mends_itself(assets: [Asset], years: [Year], elapsed: Size, at: Size) {
  require is_history(years, assets)
  require elapsed + 1 < years.size and at < assets.size
  claim years[elapsed + 1].states[at].condition <= years[elapsed].states[at].condition
    or years[elapsed].renews(at)
}

// A job's wait is neither made up nor cut short. Its asset was deferred in every year from
// `due_since` until now, and not in the year before that.
pub proof fn due_since_is_when_the_wait_began(
  assets: [Asset],
  years: [Year],
  elapsed: Size,
  job: Job,
) {
  require is_history(years, assets)
  require elapsed < years.size and years[elapsed].jobs().has(job)
  claim is_start_of_wait(job.due_since - years[0].number, years[..elapsed], job.asset)

  wait_is_tracked(assets, years, elapsed, job.asset)
}

// Whether the asset is deferred in `years[start]` and all that follow, but not in the one before.
pub spec fn is_start_of_wait(start: Int, years: [Year], at: Int) -> Bool {
  0 <= start <= years.size
    and every waited in start..years.size { years[waited].defers(at) }
    and (start == 0 or not years[start - 1].defers(at))
}

proof fn wait_is_tracked(assets: [Asset], years: [Year], elapsed: Size, at: Size) {
  require is_history(years, assets)
  require elapsed < years.size and at < assets.size

  spec since = years[elapsed].states[at].deferred_since else years[elapsed].number
  claim is_start_of_wait(since - years[0].number, years[..elapsed], at)

  if elapsed > 0 { wait_is_tracked(assets, years, elapsed - 1, at) }
}

// A job is promised if and only if the inventory promises its asset, and no earlier year renewed
// it. So a promise is never made up, forgotten or used twice.
pub proof fn promise_lasts_until_first_renewal(
  assets: [Asset],
  years: [Year],
  elapsed: Size,
  job: Job,
) {
  require is_history(years, assets)
  require elapsed < years.size and years[elapsed].jobs().has(job)
  claim job.is_promised == is_still_promised(assets, years[..elapsed], job.asset)

  promise_is_tracked(assets, years, elapsed, job.asset)
}

spec fn is_still_promised(assets: [Asset], earlier: [Year], at: Size) -> Bool {
  at < assets.size and assets[at].is_promised and not earlier.any(year => year.renews(at))
}

proof fn promise_is_tracked(assets: [Asset], years: [Year], elapsed: Size, at: Size) {
  require is_history(years, assets)
  require elapsed < years.size and at < assets.size
  claim years[elapsed].states[at].is_promised == is_still_promised(assets, years[..elapsed], at)

  if elapsed > 0 { promise_is_tracked(assets, years, elapsed - 1, at) }
}
