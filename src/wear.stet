// Takes the park from one year to the next: renews what was funded, and lets a year's wear pass.

import ./assessment { is_assessment }
import ./assets { Asset, State, new_condition }
import ./planning { Year }

// Whether `next` is how the year leaves the assets. What was renewed wears too, from new.
pub spec fn leads_to(assets: [Asset], year: Year, next: [State]) -> Bool {
  next.size == assets.size == year.states.size and every at in 0..assets.size {
    start = if year.renews(at) { new_condition } else { year.states[at].condition }
    next[at].condition == assets[at].kind.worn(start)
      and next[at].is_promised == (year.states[at].is_promised and not year.renews(at))
      and if year.defers(at) {
        next[at].deferred_since == (year.states[at].deferred_since else year.number)
      } else {
        next[at].deferred_since is none
      }
  }
}

// Returns the states at the start of the next year.
pub fn states_after(assets: [Asset], year: Year) -> List<State> {
  require year.states.size == assets.size
  proved require is_assessment(year.jobs(), assets, year.states, year.number, year.prices)
  claim leads_to(assets, year, result)

  var states = year.states.map(state => State { ..state, deferred_since: none })
  for done, job in year.plan.renewed {
    invariant states.size == assets.size and every at in 0..assets.size {
      is_renewed = year.plan.renewed[..done].any(each => each.asset == at)
      states[at].deferred_since is none
        and states[at].is_promised == (year.states[at].is_promised and not is_renewed)
        and states[at].condition
          == if is_renewed { new_condition } else { year.states[at].condition }
    }

    states[job.asset] = State { condition: new_condition, is_promised: false }
  }

  spec renewed = states
  for done, left in year.plan.deferred {
    invariant states.size == assets.size and every at in 0..assets.size {
      states[at].condition == renewed[at].condition
        and states[at].is_promised == renewed[at].is_promised
        and if year.deferred_jobs()[..done].any(each => each.asset == at) {
          states[at].deferred_since == (year.states[at].deferred_since else year.number)
        } else {
          states[at].deferred_since is none
        }
    }

    states[left.job.asset].deferred_since = left.job.due_since
  }

  for at, asset in assets { states[at].condition = asset.kind.worn(states[at].condition) }

  states
}
