// The commands that write. Each one edits a draft of the State, which is discarded if the command
// is rejected.
import ./protocol { Command }
import ./state { State }

// Returns the reply.
pub fn run(edit state: State, command: Command) -> Text {
  match command {
    :open_build(build, budget) => {
      state.open_build(build, budget)
      "OK"
    }
  }
}
