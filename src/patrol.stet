// The patrol, which ends the attempts of workers that have gone silent.
import ./state { counts_stay_right, Place, State, stays_within_budgets }

// Presumes dead each worker that hasn't been heard from after `cutoff`.
pub fn lose_silent(edit state: State, cutoff: Moment, now: Moment) {
  claim state.starts_and_records_nothing_since(old state)
  claim if (old state).is_within_budgets() { state.is_within_budgets() } by {
    stays_within_budgets(old state, state)
  }

  claim if (old state).counts_needs_right() { state.counts_needs_right() } by {
    counts_stay_right(old state, state)
  }

  for (key, busy) in state.busy_tasks() {
    invariant state.starts_and_records_nothing_since(old state)

    for at, attempt in busy.attempts {
      if attempt.is_running() and attempt.heard_at <= cutoff {
        state.end_attempt(Place { key, at }, :lost, now)
      }
    }
  }

  state.roster.forget_silent(cutoff)
}
