// Decides what a worker that asks for work should do.
import ./attempt { Worker }
import ./names { AttemptId, Name }
import ./state { gains_one_duplicate_at_most, is_last_try_kept_from, State, TaskKey }
import ./stragglers { Straggler }
import ./task { Task }

// How far down the queue a worker looks. A machine that has just failed this many tasks gets no
// more for a while, and no duplicate either if others wait behind them.
const max_lookahead = 100

// Starts an attempt and returns its id and task, or returns none if the worker should wait. Making
// an id costs a write to the disk, so `new_id` is only called when one is needed.
pub fn assign(
  edit state: State,
  worker: Worker,
  now: Moment,
  new_id: fn() -> AttemptId,
) -> (AttemptId, TaskKey)? {
  claim state.may_follow(old state)
  claim state.records_nothing_since(old state) and state.meets_no_need_since(old state)

  // A worker that asks is idle. If it had an attempt, it has restarted or missed our reply.
  if state.find_running_on(worker.name) is some(place) { state.lose(place, now) }

  match search_queue(state, worker.machine, now) {
    :found(key) => {
      id = new_id()

      // allow(slow-guard): a task has only a few attempts
      state.edit_task(key, task => task.start_original(id, worker, now))
      (id, key)
    }
    :nothing if not state.has_backlog() => assign_duplicate(edit state, worker, now, new_id)
    :nothing | :too_long => none
  }
}

// What the waiting tasks hold for a machine.
type Search =
  | found(TaskKey)  // This is the first that it may take.
  | nothing         // It may take none of them.
  | too_long        // It may take none of those that were looked at, but there are more.

fn search_queue(state: State, machine: Name, now: Moment) -> Search {
  claim if result is :nothing and not state.has_backlog() {
    state.has_nothing_waiting_for(machine, now, state.roster)
  }

  var looked_at = 0
  for row in state.tasks.all_by(it => it.waiting) {
    invariant every key: TaskKey {
      if state.tasks.row(key) is some(task)
          and task.stage() is :waiting
          and task.has_one_try_left() {
        _rest.rows_left().has(key) or is_last_try_kept_from(task, machine, now, state.roster)
      }
    }

    if looked_at == max_lookahead { return :too_long }
    if may_try(state, row.value(), machine, now) { return :found(row.key()) }
    looked_at += 1
  }

  :nothing
}

fn assign_duplicate(
  edit state: State,
  worker: Worker,
  now: Moment,
  new_id: fn() -> AttemptId,
) -> (AttemptId, TaskKey)? {
  proved require state.has_nothing_waiting_for(worker.machine, now, state.roster)
  claim state.may_follow(old state)
  claim state.records_nothing_since(old state) and state.meets_no_need_since(old state)

  if not state.health.is_healthy(worker.machine) { return none }
  key = try worst_straggler(edit state, worker.machine, now)
  id = new_id()
  spec before = state
  state.edit_task(key, task => task.start_duplicate(id, worker, now))

  // This is the only new duplicate, so it fits in the budget that was left, and there's still
  // no backlog.
  proof {
    prove state.tasks.differs_only_at(before.tasks, key)
    gains_one_duplicate_at_most(before, state, key)
    prove state.builds.row(key.0) is some(build)
      and state.duplicated_tasks(key.0).size() <= build.budget
    prove every other: TaskKey { state.tasks.row(other)?.is_in_backlog() != true }
  }

  (id, key)
}

// A broken machine fails at once, and so is always the first to ask. To stop it from using up every
// try, the last is kept for a machine that hasn't failed the task, so long as there may be one.
// Every machine may have failed it before a RETRY, so the same goes for this round on its own.
fn may_try(state: State, task: Task, machine: Name, now: Moment) -> Bool {
  claim if not result and task.has_one_try_left() {
    is_last_try_kept_from(task, machine, now, state.roster)
  }

  if task.avoids(machine, now) { return false }
  if not task.has_one_try_left() { return true }
  may_have_last_try(state, machine, task.failed_on(0))
    and may_have_last_try(state, machine, task.failed_on(task.round_start))
}

fn may_have_last_try(state: State, machine: Name, failed_on: Set<Name>) -> Bool {
  not failed_on.has(machine) or state.roster.is_all_on(failed_on)
}

// Returns the worst straggler that this machine may duplicate. Those that no machine may are
// dropped until the next patrol, so that each idle worker doesn't go through them again.
fn worst_straggler(edit state: State, machine: Name, now: Moment) -> TaskKey? {
  claim identical(state.tasks, old state.tasks) and identical(state.builds, old state.builds)
  claim identical(state.health, old state.health) and identical(state.needs, old state.needs)
  claim if result is some(key) {
    state.has_budget_left(key.0)
      and state.tasks.row(key) is some(task)
      and task.can_be_duplicated()
      and not task.bars(machine)
  }

  var rank = -1
  loop {
    (next_rank, straggler) = try state.ranking.next_after(rank)
    rank = next_rank
    if not deserves_duplicate(state, straggler, now) {
      state.ranking.pass_over(rank, build: straggler.place.key.0)
    } else if not state.task(straggler.place.key).bars(machine) {
      return straggler.place.key
    }
  }
}

// The attempt may have ended or caught up since the patrol, so it's judged again.
fn deserves_duplicate(state: State, straggler: Straggler, now: Moment) -> Bool {
  (build, _) = straggler.place.key
  task = state.task(straggler.place.key)
  state.has_budget_left(build)
    and task.can_be_duplicated()
    and stragglers.is_straggling(task.attempts[straggler.place.at], straggler.typical, now)
}
