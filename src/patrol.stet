// The background work, which notices what no request would tell us.
import runtime
import tasks
import ./changes
import ./clock { SteadyClock }
import ./hearing { Hearing }
import ./in_hand { InHand }
import ./outage { Outage }
import ./state { counts_stay_right, Place, State, stays_within_budgets }
import ./stragglers

const interval = 500ms

// The server has read what was sent to it once it has been idle in this many short pauses.
const calm_pauses = 10
const pause = 10ms
const min_idle = 1ms  // Even a busy server counts as idle while it asks for more input.

// Runs until it's canceled. A worker that's silent for `timeout` is presumed dead.
pub fn run(clock: SteadyClock, timeout: Duration) {
  _ = tasks.all(() => watch_workers(clock, timeout), () => watch_stragglers(clock))
}

fn watch_workers(clock: SteadyClock, timeout: Duration) {
  var hearing = Hearing(timeout, clock.now())
  while rest(edit hearing, clock, interval - pause * calm_pauses) {
    // Silence is judged as of now, but only once the reports that are on their way have been heard.
    as_of = clock.now()
    if not catch_up(edit hearing, clock) { return }

    // A patrol seldom writes, so it can succeed while the workers' reports are being refused.
    hearing.note_outage(Outage.latest())
    (cutoff, started) = (hearing.cutoff(as_of), clock.now())
    is_saved = try_change(state => {
      if cutoff is some(time) { lose_silent(edit state, time, clock.now()) }
    })

    if not is_saved { hearing.note_outage(clock.now()) }
    hearing.note_delay(clock.now() - started, clock.now())
  }
}

// Waits for every report that has been sent so far. One may be unread because its connection is
// waiting for earlier requests. A server that stays busy gets a whole timeout to come to it.
// Returns false if it's canceled.
fn catch_up(edit hearing: Hearing, clock: SteadyClock) -> Bool {
  deadline = clock.now() + hearing.timeout
  loop {
    queues = InHand.count_queues()
    has_waited = wait_for_commands(edit hearing, clock)
      and wait_for_reads(edit hearing, clock, deadline)
      and wait_for_commands(edit hearing, clock)
    if not has_waited { return false }
    if InHand.count_queues() == queues or clock.now() >= deadline { return true }
  }
}

// Lets the connections read what has come.
fn wait_for_reads(edit hearing: Hearing, clock: SteadyClock, deadline: Moment) -> Bool {
  var calm = 0
  while calm < calm_pauses {
    before = runtime.read(:idle_micros)
    if not rest(edit hearing, clock, pause) { return false }
    was_busy = before is some(earlier)
      and runtime.read(:idle_micros) is some(idle)
      and idle - earlier < min_idle.micros()
    if not was_busy or clock.now() >= deadline { calm += 1 }
  }

  true
}

// Waits for the commands that are in hand now, and not for any later ones.
fn wait_for_commands(edit hearing: Hearing, clock: SteadyClock) -> Bool {
  (count, started) = (InHand.count_begun(), clock.now())
  while InHand.has_any_of_first(count) {
    if tasks.sleep(pause) is not :woke { return false }
  }

  hearing.note_delay(clock.now() - started, clock.now())
  true
}

// Sleeps, and notes how late it wakes. Returns false if it's canceled.
fn rest(edit hearing: Hearing, clock: SteadyClock, time: Duration) -> Bool {
  due = clock.now() + time
  has_woken = tasks.sleep(time) is :woke
  hearing.note_delay(clock.now() - due, clock.now())
  has_woken
}

fn watch_stragglers(clock: SteadyClock) {
  while tasks.sleep(interval) is :woke { _ = try_change(state => survey(edit state, clock.now())) }
}

// Returns whether it was saved.
fn try_change(make_edit: fn(edit State)) -> Bool {
  changes.save((state, tx) => {
    tx.allow_when_full()
    make_edit(edit state)
    true
  }) catch e {
    if not tasks.is_canceled() { Log.line("can't save a change: {e}") }
    false
  }
}

// Presumes dead each worker that hasn't been heard from after `cutoff`.
pub fn lose_silent(edit state: State, cutoff: Moment, now: Moment) {
  claim state.only_ends_attempts_of(old state)
  claim if (old state).is_within_budgets() { state.is_within_budgets() } by {
    stays_within_budgets(old state, state)
  }

  claim if (old state).counts_needs_right() { state.counts_needs_right() } by {
    counts_stay_right(old state, state)
  }

  for (key, busy) in state.busy_tasks() {
    invariant state.only_ends_attempts_of(old state)

    for at, attempt in busy.attempts {
      if attempt.is_running() and attempt.heard_at <= cutoff { state.lose(Place { key, at }, now) }
    }
  }

  state.roster.forget_silent(cutoff)
}

// Ranks the stragglers, and brings each machine's health up to date.
pub fn survey(edit state: State, now: Moment) {
  claim identical(state.tasks, old state.tasks) and identical(state.builds, old state.builds)
  claim identical(state.needs, old state.needs)

  found = stragglers.find(state.busy_tasks(), state.history, now)
  state.ranking.set(found)

  machines = found.map(straggler => state.attempt(straggler.place).worker.machine)
  state.health.set_straggling(machines)
  state.health.forget_old_trouble(now)
}
