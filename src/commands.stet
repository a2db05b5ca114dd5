// The commands that write. Each one edits a draft of the State, which is discarded if the command
// is rejected.
import ./dispatch
import ./names { AttemptId }
import ./protocol { Command }
import ./state { State }
import ./task { StopReason }

// Returns the reply. `new_id` is only called by a command that may start an attempt.
pub fn run(edit state: State, command: Command, now: Moment, new_id: fn() -> AttemptId) -> Text {
  match command {
    :open_build(build, budget) => {
      state.open_build(build, budget)
      "OK"
    }
    :add_task(key, kind) => {
      state.add_task(key, kind)
      "OK"
    }
    :next(worker) => {
      id = new_id()
      (build, task) = dispatch.assign(edit state, worker, id, now) else return "WAIT"
      "RUN {id} {build} {task}"
    }
    :progress(id, percent) => {
      place = state.find_attempt(id) else return stop(:unknown)
      verdict = state.edit_task(place.key, task => task.hear(place.at, percent, now))
      if verdict is some(reason) { stop(reason) } else { "CONTINUE" }
    }
    :publish(id, output) => {
      place = state.find_attempt(id) else return stop(:unknown)
      if state.publish(place, output, now) { "PUBLISHED" } else { stop(:beaten) }
    }
    :give_up(id) => {
      place = state.find_attempt(id) else return stop(:unknown)
      state.give_up(place, now)
      "OK"
    }
  }
}

fn stop(reason: StopReason) -> Text { "STOP {reason.name}" }
