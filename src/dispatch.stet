// Decides what a worker that asks for work should do.
import ./attempt { Worker }
import ./last_tries
import ./last_tries_check
import ./names { AttemptId, Name }
import ./roster { Readiness }
import ./state { gains_one_duplicate_at_most, State, TaskKey }
import ./stragglers { Straggler }

// A machine that has just failed this many of the backlog's tasks is held back, and its worker
// would have to wait even if a task were added.
const max_just_failed = 100

pub type Assignment =
  | run(AttemptId, TaskKey)  // This attempt has started.
  | wait(Readiness)          // There's nothing for the worker just now.

// Making an id costs a write to the disk, so `new_id` is only called when one is needed.
pub fn assign(
  edit state: State,
  worker: Worker,
  now: Moment,
  new_id: fn() -> AttemptId,
) -> Assignment {
  claim state.may_follow(old state)
  claim state.records_nothing_since(old state) and state.meets_no_need_since(old state)

  // A worker that asks is idle. If it had an attempt, it has restarted or missed our reply.
  if state.find_running_on(worker.name) is some(place) { state.end_attempt(place, :lost, now) }

  match search_queue(state, worker.machine, now) {
    :found(key) => {
      id = new_id()

      // allow(slow-guard): a task has only a few attempts
      state.edit_task(key, task => task.start_original(id, worker, now))
      :run(id, key)
    }
    :nothing(:ready) if not state.has_backlog() => assign_duplicate(edit state, worker, now, new_id)
    :nothing(readiness) => :wait(readiness)
  }
}

// What the waiting tasks hold for a machine.
type Search =
  | found(TaskKey)      // This is the first that it may take.
  | nothing(Readiness)  // It may take none of them, or was held back before the end.

fn search_queue(state: State, machine: Name, now: Moment) -> Search {
  last_try = last_tries.first_for(state, machine, now)
  var just_failed = 0
  for row in state.tasks.all_by(it => it.backlog) {
    task = row.value()
    if last_try is some(first) and first.position < task.position { break }
    if not task.avoids(machine, now) { return :found(row.key()) }
    just_failed += 1
    if just_failed == max_just_failed { return :nothing(:held_back) }
  }

  if last_try is some(first) { :found(first.key) } else { :nothing(:ready) }
}

fn assign_duplicate(
  edit state: State,
  worker: Worker,
  now: Moment,
  new_id: fn() -> AttemptId,
) -> Assignment {
  proved require every key: TaskKey { state.tasks.row(key)?.is_in_backlog() != true }
  claim state.may_follow(old state)
  claim state.records_nothing_since(old state) and state.meets_no_need_since(old state)

  if not state.health.is_healthy(worker.machine) { return :wait(:ready) }
  key = worst_straggler(edit state, worker.machine, now) else return :wait(:ready)
  if not last_tries_check.are_all_kept_from(state, worker.machine, now) {
    panic("the search has found no last try for this machine")
  }

  id = new_id()
  spec before = state
  state.edit_task(key, task => task.start_duplicate(id, worker, now))

  // This is the only new duplicate, so it fits in the budget that was left, and there's still
  // no backlog.
  proof {
    prove state.tasks.differs_only_at(before.tasks, key)
    gains_one_duplicate_at_most(before, state, key)
    prove state.builds.row(key.0) is some(build)
      and state.duplicated_tasks(key.0).size() <= build.budget
    prove every other: TaskKey { state.tasks.row(other)?.is_in_backlog() != true }
  }

  :run(id, key)
}

// Returns the worst straggler that this machine may duplicate. Those that no machine may are
// dropped until the next survey, so that each idle worker doesn't go through them again.
fn worst_straggler(edit state: State, machine: Name, now: Moment) -> TaskKey? {
  claim identical(state.tasks, old state.tasks) and identical(state.builds, old state.builds)
  claim identical(state.health, old state.health) and identical(state.needs, old state.needs)
  claim if result is some(key) {
    state.has_budget_left(key.0)
      and state.tasks.row(key) is some(task)
      and task.can_be_duplicated()
      and not task.bars(machine)
  }

  var rank = -1
  loop {
    (next_rank, straggler) = try state.ranking.next_after(rank)
    rank = next_rank
    if not deserves_duplicate(state, straggler, now) {
      state.ranking.pass_over(rank, build: straggler.place.key.0)
    } else if not state.task(straggler.place.key).bars(machine) {
      return straggler.place.key
    }
  }
}

// The attempt may have ended or caught up since the survey, so it's judged again.
fn deserves_duplicate(state: State, straggler: Straggler, now: Moment) -> Bool {
  (build, _) = straggler.place.key
  task = state.task(straggler.place.key)
  state.has_budget_left(build)
    and task.can_be_duplicated()
    and stragglers.is_straggling(task.attempts[straggler.place.at], straggler.typical, now)
}
