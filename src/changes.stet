// Saves changes to the State. Each waits until any build that's being dropped has been swept away
// (see state_dropping.stet), so after a crash or a failed write, the next one finishes that job.
import error
import semaphore
import tasks
import server/rules
import server/saved_state { Tx }
import ./memory
import ./state { database, State }

// Only one task sweeps, so that each step is saved, and its memory freed, before the next.
pub shared port Sweeper = semaphore.Semaphore

// Runs `make_edit` as one change, at a time when no build is being dropped.
pub fn save<T: Copy + Owned, E: Copy + Owned>(
  make_edit: fn(edit State, edit Tx) -> T fails E | error.Error,
) -> T {
  loop {
    outcome = database.change(rules.no_caller(), (state, tx) => {
      if state.dropping is none { some(make_edit(edit state, edit tx)) } else { none }
    })

    if outcome is some(answer) { return answer }
    finish_drop()
  }
}

// Returns once the build that's being dropped, if there is one, has been swept away.
pub fn finish_drop() {
  semaphore.with_permit(Sweeper, () => {
    while database.state().dropping is not none {
      measured = memory.measure()
      database.change(rules.no_caller(), (state, tx) => {
        tx.allow_when_full()
        state.sweep(measured)
      })
    }
  }) catch tasks.CancelReason(_) {
    fail error.new(503, "the server is stopping")
  }
}
