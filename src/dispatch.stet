// Decides what a worker that asks for work should do.
import ./attempt { Worker }
import ./names { AttemptId, Name }
import ./state { State, TaskKey }

// How far down the queue a worker looks. A machine that has just failed this many tasks gets no
// more for a while.
const max_lookahead = 100

// Starts an attempt with this id and returns its task, or returns none if the worker should wait.
pub fn assign(edit state: State, worker: Worker, id: AttemptId, now: Moment) -> TaskKey? {
  // A worker that asks is idle. If it had an attempt, it has restarted or missed our reply.
  if state.find_running_on(worker.name) is some(place) {
    state.edit_task(place.key, task => task.lose(place.at))
  }

  key = try first_waiting(state, worker.machine, now)
  state.edit_task(key, task => task.start_original(id, worker, now))
  key
}

fn first_waiting(state: State, machine: Name, now: Moment) -> TaskKey? {
  for row in state.tasks.all_by(it => it.waiting).limit(max_lookahead) {
    if not row.value().avoids(machine, now) { return row.key() }
  }

  none
}
