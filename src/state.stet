// The stored data, and the rules that every change to it has to follow.
import server/saved_state
import server/store
import ./names { Budget, Name }
import ./rejection { Rejection }

const max_builds = 10_000

pub data Build { budget: Budget }

pub type State { pub readonly builds: store.Table<Name, Build> = store.Table() }

pub State is store.Tables

pub const database = saved_state.Database<State>.new()

pub fn State.new() -> State { State {} }

pub State is saved_state.Stored {
  fn rules(_before: State, _after: State, edit _tx: saved_state.Tx) {}
}

// ## Builds

// Opening a build again with the same budget does nothing, so the request is safe to repeat.
pub fn State.open_build(edit self, name: Name, budget: Budget) {
  if @builds.get(name) is some(build) {
    if build.budget != budget { fail Rejection.exists }
    return
  }

  if @builds.size() >= max_builds { fail Rejection.full }
  @builds.insert(name, Build { budget })
}
