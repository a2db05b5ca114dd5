// The commands that write. Each one edits a draft of the State, which is discarded if the command
// is rejected.
import ./dispatch
import ./names { AttemptId }
import ./protocol { Command }
import ./state { State }

// Returns the reply. `new_id` is only called by a command that may start an attempt.
pub fn run(edit state: State, command: Command, new_id: fn() -> AttemptId) -> Text {
  match command {
    :open_build(build, budget) => {
      state.open_build(build, budget)
      "OK"
    }
    :add_task(key, kind) => {
      state.add_task(key, kind)
      "OK"
    }
    :next(worker) => {
      id = new_id()
      (build, task) = dispatch.assign(edit state, worker, id) else return "WAIT"
      "RUN {id} {build} {task}"
    }
    :publish(id, output) => {
      place = state.find_attempt(id) else return "STOP unknown"
      has_published = state.edit_task(place.key, task => task.publish(place.at, output))
      if has_published { "PUBLISHED" } else { "STOP beaten" }
    }
  }
}
