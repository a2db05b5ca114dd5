// The two loops that notice what no request would tell us. One patrols for silent workers, and the
// other surveys the stragglers.
import tasks
import ./changes
import ./clock { SteadyClock }
import ./hearing { Hearing }
import ./inbox
import ./outage { Outage }
import ./patrol
import ./state { State }
import ./survey

const interval = 500ms

// Runs until it's canceled. A worker that's silent for `timeout` is presumed dead.
pub fn run(clock: SteadyClock, timeout: Duration) {
  _ = tasks.all(() => keep_patrolling(clock, timeout), () => keep_surveying(clock))
}

fn keep_patrolling(clock: SteadyClock, timeout: Duration) {
  var hearing = Hearing(timeout, clock.now())
  while hearing.sleep(clock, interval - inbox.least_time_to_catch_up) {
    // Silence is judged as of now, but only once the reports that are on their way have been heard.
    as_of = clock.now()
    if not inbox.catch_up(edit hearing, clock) { return }

    // A patrol seldom writes, so it can succeed while the workers' reports are being refused.
    hearing.note_outage(Outage.latest())
    (cutoff, started) = (hearing.cutoff(as_of), clock.now())
    is_saved = try_change(state => {
      if cutoff is some(time) { patrol.lose_silent(edit state, time, clock.now()) }
    })

    if not is_saved { hearing.note_outage(clock.now()) }
    hearing.note_delay(clock.now() - started, clock.now())
  }
}

fn keep_surveying(clock: SteadyClock) {
  while tasks.sleep(interval) is :woke {
    _ = try_change(state => survey.run(edit state, clock.now()))
  }
}

// Returns whether it was saved.
fn try_change(make_edit: fn(edit State)) -> Bool {
  changes.save((state, tx) => {
    tx.allow_when_full()
    make_edit(edit state)
    true
  }) catch e {
    if not tasks.is_canceled() { Log.line("can't save a change: {e}") }
    false
  }
}
