// The commands that write. Each one edits a draft of the State, which is discarded if the command
// is rejected.
import ./attempt { Worker }
import ./dispatch
import ./names { AttemptId }
import ./protocol { Command, News }
import ./rejection { Rejection }
import ./state { Place, State, stays_within_budgets }
import ./task { StopReason }

// Returns the reply.
pub fn run(edit state: State, command: Command, now: Moment, new_id: fn() -> AttemptId) -> Text {
  claim if succeeds { state.may_follow(old state) }
  claim if succeeds and (old state).is_within_budgets() { state.is_within_budgets() } by {
    stays_within_budgets(old state, state)
  }

  match command {
    :open_build(build, budget) => {
      state.open_build(build, budget)
      "OK"
    }
    :drop_build(build) => {
      state.drop_build(build)
      "OK"
    }
    :add_task(key, kind) => {
      state.add_task(key, kind)
      "OK"
    }
    :next(worker) => next(edit state, worker, now, new_id)
    :tell(id, news) => {
      place = state.find_attempt(id) else return stop(:unknown)
      reply = take_news(edit state, place, news, now)
      state.hear_worker(state.attempt(place).worker.name, now)
      reply
    }
  }
}

fn next(edit state: State, worker: Worker, now: Moment, new_id: fn() -> AttemptId) -> Text {
  if not state.roster.has_room_for(worker.name) { fail Rejection.full }
  assigned = dispatch.assign(edit state, worker, now, new_id)
  state.hear_worker(worker.name, now)
  if assigned is some((id, (build, task))) { "RUN {id} {build} {task}" } else { "WAIT" }
}

fn take_news(edit state: State, place: Place, news: News, now: Moment) -> Text {
  claim state.starts_nothing_since(old state)

  match news {
    :progress(percent) => {
      is_worker_needed = state.unstarted_count() > state.roster.idle_count()
      verdict =
        state.edit_task(place.key, task => task.hear(place.at, percent, is_worker_needed, now))
      if verdict is some(reason) { stop(reason) } else { "CONTINUE" }
    }
    :finished(output) => if state.publish(place, output, now) { "PUBLISHED" } else { stop(:beaten) }
    :failed => {
      state.give_up(place, now)
      "OK"
    }
  }
}

fn stop(reason: StopReason) -> Text { "STOP {reason.name}" }
