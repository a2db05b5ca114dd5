// Decides what a worker that asks for work should do.
import ./attempt { Worker }
import ./names { AttemptId, Name }
import ./state { gains_one_duplicate_at_most, State, TaskKey }
import ./stragglers { Straggler }
import ./task { Task }

// How far down the queue a worker looks. A machine that has just failed this many tasks gets no
// more for a while.
const max_lookahead = 100

// Starts an attempt and returns its id and task, or returns none if the worker should wait. Making
// an id costs a write to the disk, so `new_id` is only called when one is needed.
pub fn assign(
  edit state: State,
  worker: Worker,
  now: Moment,
  new_id: fn() -> AttemptId,
) -> (AttemptId, TaskKey)? {
  claim state.may_follow(old state)
  claim state.records_nothing_since(old state)

  // A worker that asks is idle. If it had an attempt, it has restarted or missed our reply.
  if state.find_running_on(worker.name) is some(place) { state.lose(place, now) }

  if first_waiting(state, worker.machine, now) is some(key) {
    id = new_id()

    // allow(slow-guard): a task has only a few attempts
    state.edit_task(key, task => task.start_original(id, worker, now))
    return (id, key)
  }

  if state.has_backlog() or not state.health.is_healthy(worker.machine) { return none }
  key = try worst_straggler(edit state, worker.machine, now)
  id = new_id()
  spec before = state
  state.edit_task(key, task => task.start_duplicate(id, worker, now))

  // This is the only new duplicate, so it fits in the budget that was left, and there's still
  // no backlog.
  proof {
    prove state.tasks.differs_only_at(before.tasks, key)
    gains_one_duplicate_at_most(before, state, key)
    prove state.builds.row(key.0) is some(build)
      and state.duplicated_tasks(key.0).size() <= build.budget
    prove every other: TaskKey { state.tasks.row(other)?.is_in_backlog() != true }
  }

  (id, key)
}

fn first_waiting(state: State, machine: Name, now: Moment) -> TaskKey? {
  for row in state.tasks.all_by(it => it.waiting).limit(max_lookahead) {
    if may_try(state, row.value(), machine, now) { return row.key() }
  }

  none
}

// A broken machine fails at once, and so is always the first to ask. To stop it from using up every
// try, the last is kept for a machine that hasn't failed the task, so long as there may be one.
fn may_try(state: State, task: Task, machine: Name, now: Moment) -> Bool {
  if task.avoids(machine, now) { return false }
  if not task.has_one_try_left() { return true }
  failed_on = task.failed_on()
  not failed_on.has(machine) or state.roster.is_all_on(failed_on)
}

// Returns the worst straggler that this machine may duplicate. Those that no machine may are
// dropped until the next patrol, so that each idle worker doesn't go through them again.
fn worst_straggler(edit state: State, machine: Name, now: Moment) -> TaskKey? {
  claim identical(state.tasks, old state.tasks) and identical(state.builds, old state.builds)
  claim identical(state.health, old state.health)
  claim if result is some(key) {
    state.has_budget_left(key.0)
      and state.tasks.row(key) is some(task)
      and task.can_be_duplicated()
      and not task.bars(machine)
  }

  var rank = -1
  loop {
    (next_rank, straggler) = try state.ranking.next_after(rank)
    rank = next_rank
    if not deserves_duplicate(state, straggler, now) {
      state.ranking.pass_over(rank, build: straggler.place.key.0)
    } else if not state.task(straggler.place.key).bars(machine) {
      return straggler.place.key
    }
  }
}

// The attempt may have ended or caught up since the patrol, so it's judged again.
fn deserves_duplicate(state: State, straggler: Straggler, now: Moment) -> Bool {
  (build, _) = straggler.place.key
  task = state.task(straggler.place.key)
  state.has_budget_left(build)
    and task.can_be_duplicated()
    and stragglers.is_straggling(task.attempts[straggler.place.at], straggler.typical, now)
}
