// The survey, which looks for stragglers so that a NEXT doesn't have to.
import ./state { State }
import ./stragglers

// Ranks the stragglers, and brings each machine's health up to date.
pub fn run(edit state: State, now: Moment) {
  claim identical(state.tasks, old state.tasks) and identical(state.builds, old state.builds)
  claim identical(state.needs, old state.needs)

  found = stragglers.find(state.busy_tasks(), state.history, now)
  state.ranking.set(found)

  machines = found.map(straggler => state.attempt(straggler.place).worker.machine)
  state.health.set_straggling(machines)
  state.health.forget_old_trouble(now)
}
