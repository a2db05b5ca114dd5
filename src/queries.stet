// The commands that only read.
import ./attempt { Attempt }
import ./protocol { Query }
import ./rejection { Rejection }
import ./report
import ./state { State }
import ./task { Task }

// Returns the reply.
pub fn run(state: State, query: Query, now: Moment) -> Text {
  match query {
    :status(key) => {
      if not state.has_build(key.0) { fail Rejection.missing }
      status(state.tasks.get(key) else fail Rejection.missing, now)
    }
    :report(build) => {
      if not state.has_build(build) { fail Rejection.missing }
      "OK {report.describe(state, build)}"
    }
  }
}

fn status(task: Task, now: Moment) -> Text {
  match task.stage() {
    :blocked => "OK blocked {task.unmet_needs}"
    :skipped => "OK skipped"
    :waiting => "OK waiting"
    :failed => "OK failed"
    :running => "OK running {task.running_attempts().size} {ms_left(task, now)}"
    :published => {
      publication = task.publication else panic("a published task has an output")
      "OK published {publication.output} {task.attempts[publication.by].worker.machine}"
    }
  }
}

fn ms_left(task: Task, now: Moment) -> Int {
  // It's 0 just when there's no estimate, and otherwise the least estimate, but at least 1.
  claim (result == 0) == not any attempt in task.attempts { has_estimate(attempt) }
  claim every attempt in task.attempts {
    if has_estimate(attempt) { result <= max((attempt.expected_finish() - now).ms(), 1) }
  }

  claim result == 0 or any attempt in task.attempts {
    has_estimate(attempt) and result == max((attempt.expected_finish() - now).ms(), 1)
  }

  under_way = task.running_attempts().filter(attempt => attempt.progress.percent > 0)

  // An attempt that's overdue is expected at any moment.
  under_way.map(attempt => max((attempt.expected_finish() - now).ms(), 1)).min() else 0
}

spec fn has_estimate(attempt: Attempt) -> Bool {
  attempt.status is :running and attempt.progress.percent > 0
}
