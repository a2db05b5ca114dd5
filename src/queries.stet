// The commands that only read.
import ./protocol { Query }
import ./rejection { Rejection }
import ./report
import ./state { State }
import ./task { Task }

// Returns the reply.
pub fn run(state: State, query: Query, now: Moment) -> Text {
  match query {
    :status(key) => {
      if not state.has_build(key.0) { fail Rejection.missing }
      status(state.tasks.get(key) else fail Rejection.missing, now)
    }
    :report(build) => {
      if not state.has_build(build) { fail Rejection.missing }
      "OK {report.describe(state, build)}"
    }
  }
}

fn status(task: Task, now: Moment) -> Text {
  match task.stage() {
    :blocked => "OK blocked {task.unmet_needs}"
    :skipped => "OK skipped"
    :waiting => "OK waiting"
    :failed => "OK failed"
    :running => {
      finishes = task.running_attempts().map(attempt => attempt.expected_finish())
      earliest = finishes.min() else panic("a running task has a running attempt")

      // An attempt that's overdue is expected at any moment.
      "OK running {finishes.size} {max(earliest - now, 0s).ms()}"
    }
    :published => {
      publication = task.publication else panic("a published task has an output")
      "OK published {publication.output} {task.attempts[publication.by].worker.machine}"
    }
  }
}
