// The commands that only read.
import ./protocol { Query }
import ./rejection { Rejection }
import ./state { State }
import ./task { Task }

// Returns the reply.
pub fn run(state: State, query: Query) -> Text {
  match query {
    :status(key) => status(state.tasks.get(key) else fail Rejection.missing)
  }
}

fn status(task: Task) -> Text {
  match task.stage() {
    :waiting => "OK waiting"
    :running => "OK running"
    :published => {
      publication = task.publication else panic("a published task has an output")
      "OK published {publication.output} {task.attempts[publication.by].worker.machine}"
    }
  }
}
