// The background work, which notices what no request would tell us.
import tasks
import server/rules
import ./clock { SteadyClock }
import ./outage { Outage }
import ./state { counts_stay_right, database, Place, State, stays_within_budgets }
import ./stragglers

const interval = 500ms

// Runs until it's canceled. A worker that's silent for `timeout` is presumed dead.
pub fn run(clock: SteadyClock, timeout: Duration) {
  // Workers can't report while the server is down, stalled or unable to save, so their silence is
  // only counted from the end of that.
  var listening_since = clock.now(), last_patrol = clock.now()
  while tasks.sleep(interval) is :woke {
    // A patrol seldom writes, so it can succeed while the workers' reports are being refused.
    listening_since = max(listening_since, Outage.latest())
    (last_patrol, listening_since) = database.change(rules.no_caller(), (state, tx) => {
      tx.allow_when_full()
      now = clock.now()
      was_stalled = now - last_patrol > interval + timeout / 4
      since = if was_stalled { now } else { listening_since }
      if now - since >= timeout { lose_silent(edit state, timeout, now) }
      survey(edit state, now)
      (now, since)
    }) catch e {
      if tasks.is_canceled() { return }
      Log.line("can't save a change: {e}")
      (clock.now(), clock.now())
    }
  }
}

// Presumes dead each worker that hasn't been heard from for `timeout`.
pub fn lose_silent(edit state: State, timeout: Duration, now: Moment) {
  claim state.only_ends_attempts_of(old state)
  claim if (old state).is_within_budgets() { state.is_within_budgets() } by {
    stays_within_budgets(old state, state)
  }

  claim if (old state).counts_needs_right() { state.counts_needs_right() } by {
    counts_stay_right(old state, state)
  }

  for (key, busy) in state.busy_tasks() {
    invariant state.only_ends_attempts_of(old state)

    for at, attempt in busy.attempts {
      if attempt.is_running() and now - attempt.heard_at >= timeout {
        state.lose(Place { key, at }, now)
      }
    }
  }

  state.roster.forget_silent(now - timeout)
}

// Ranks the stragglers, and brings each machine's health up to date.
pub fn survey(edit state: State, now: Moment) {
  claim identical(state.tasks, old state.tasks) and identical(state.builds, old state.builds)
  claim identical(state.needs, old state.needs)

  found = stragglers.find(state.busy_tasks(), state.history, now)
  state.ranking.set(found)

  machines = found.map(straggler => state.attempt(straggler.place).worker.machine)
  state.health.set_straggling(machines)
  state.health.forget_old_trouble(now)
}
