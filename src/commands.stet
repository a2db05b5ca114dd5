// The commands that write. Each one edits a draft of the State, which is discarded if the command
// is rejected.
import ./allowance
import ./attempt { Worker }
import ./dispatch
import ./memory { Memory }
import ./names { AttemptId }
import ./protocol { Command, News }
import ./rejection { Rejection }
import ./state { counts_stay_right, Place, State, stays_within_budgets, TaskKey }
import ./task { StopReason, Task }

// Runs a command, but fails with an error if it takes tasks too far beyond their allowance of
// memory.
pub fn run_within_allowance(
  edit state: State,
  command: Command,
  memory: Memory,
  now: Moment,
  new_id: fn() -> AttemptId,
) -> Text {
  proved require state.dropping is none

  bytes_before = state.ledger.bytes()
  reply = run(edit state, command, memory, now, new_id)
  allowance.check_growth(bytes_before, state.ledger.bytes(), memory)
  reply
}

// Returns the reply.
fn run(
  edit state: State,
  command: Command,
  memory: Memory,
  now: Moment,
  new_id: fn() -> AttemptId,
) -> Text {
  proved require state.dropping is none
  claim if succeeds { state.may_follow(old state) }
  claim if succeeds and (old state).is_within_budgets() { state.is_within_budgets() } by {
    stays_within_budgets(old state, state)
  }

  claim if succeeds and (old state).counts_needs_right() { state.counts_live_needs_right() } by {
    counts_stay_right(old state, state)
  }

  claim if succeeds and (old state).counts_needs_right() and command is :add_task(key, _, needs) {
    state.has_noted_needs(old state, key, needs)
  }

  // A RETRY gets OK just when the task may run again, and it then has five more tries.
  claim if command is :retry_task(key) {
    succeeds == (old state).may_retry(key)
      and if succeeds { result == "OK" and state.has_retried(old state, key) }
  }

  // An attempt is only told that it has published if the output that it sent is the recorded one.
  claim if succeeds and result == "PUBLISHED" {
    command is :tell(id, :finished(output))
      and any key: TaskKey { state.has_recorded(key, id, output) }
  }

  // An output is only recorded for an attempt that has just sent it, and is told so.
  claim every key: TaskKey {
    if succeeds and (old state).publication(key) is none and state.publication(key) is not none {
      result == "PUBLISHED"
        and command is :tell(id, :finished(output))
        and state.has_recorded(key, id, output)
    }
  }

  // An attempt's news is never rejected, and gets the reply that's due to that attempt.
  claim if command is :tell(id, news) {
    succeeds and every key: TaskKey {
      if (old state).tasks.row(key) is some(task) and task.place_of(id) is some(at) {
        is_due(result, news, task, at, (old state).is_short_of_workers())
      }
    }
  }

  claim if command is :tell(id, _) and not (old state).knows(id) {
    succeeds and result == "STOP unknown" and identical(state, old state)
  }

  match command {
    :open_build(build, budget) => {
      state.open_build(build, budget, memory)
      "OK"
    }
    :drop_build(build) => {
      state.drop_build(build, memory)
      "OK"
    }
    :add_task(key, kind, needs) => {
      state.add_task(key, kind, needs, memory)
      "OK"
    }
    :retry_task(key) => {
      state.retry_task(key)
      "OK"
    }
    :next(worker) => next(edit state, worker, now, new_id)
    :tell(id, news) => {
      place = state.find_attempt(id) else return stop(:unknown)
      reply = take_news(edit state, place, news, now)
      worker = state.attempt(place).worker
      state.hear_worker(worker, state.roster.readiness_of(worker.name), now)
      reply
    }
  }
}

// Whether this is the right reply to news from the task's attempt `at`.
spec fn is_due(reply: Str, news: News, task: Task, at: Int, is_short_of_workers: Bool) -> Bool {
  opaque
  attempt = task.attempts.get(at) else return false
  match (news, task.publication) {
    (:finished(_), none) => reply == "PUBLISHED"
    (:finished(output), some(first)) if first.by == at and first.output == output =>
      reply == "PUBLISHED"
    (:finished(_), some(_)) => reply == "STOP beaten"
    (:progress(_), some(first)) if first.by != at => reply == "STOP beaten"
    (:progress(_), _) if attempt.status is not :running => reply == "STOP ended"
    (:progress(_), _) if attempt.role is :duplicate and is_short_of_workers =>
      reply == "STOP needed"
    (:progress(_), _) => reply == "CONTINUE"
    (:failed, _) => reply == "OK"
  }
}

fn next(edit state: State, worker: Worker, now: Moment, new_id: fn() -> AttemptId) -> Text {
  claim if succeeds {
    state.may_follow(old state) and state.records_nothing_since(old state) and result != "PUBLISHED"
  }

  claim state.meets_no_need_since(old state)

  if not state.roster.has_room_for(worker.name) { fail Rejection.full }
  match dispatch.assign(edit state, worker, now, new_id) {
    :run(id, (build, task)) => {
      state.hear_worker(worker, :ready, now)
      "RUN {id} {build} {task}"
    }
    :wait(readiness) => {
      state.hear_worker(worker, readiness, now)
      "WAIT"
    }
  }
}

fn take_news(edit state: State, place: Place, news: News, now: Moment) -> Text {
  claim state.starts_nothing_since(old state)
  claim if (old state).counts_needs_right() { state.counts_needs_right() } by {
    counts_stay_right(old state, state)
  }

  claim every key: TaskKey {
    key == place.key or state.publication(key) == (old state).publication(key)
  }

  claim if (old state).tasks.row(place.key) is some(task)
      and task.attempts.get(place.at) is some(attempt) {
    is_due(result, news, task, place.at, (old state).is_short_of_workers())
      and if result == "PUBLISHED" {
        news is :finished(output) and state.has_recorded(place.key, attempt.id, output)
      } else {
        state.publication(place.key) == task.publication
      }
  }

  match news {
    :progress(percent) => {
      is_worker_needed = state.unstarted_count() > state.roster.idle_count()
      verdict =
        state.edit_task(place.key, task => task.hear(place.at, percent, is_worker_needed, now))
      if verdict is some(reason) { stop(reason) } else { "CONTINUE" }
    }
    :finished(output) => if state.publish(place, output, now) { "PUBLISHED" } else { stop(:beaten) }
    :failed => {
      // One that has already ended stays as it is.
      if state.attempt(place).is_running() { state.end_attempt(place, :failed, now) }
      "OK"
    }
  }
}

fn stop(reason: StopReason) -> Text { "STOP {reason.name}" }
