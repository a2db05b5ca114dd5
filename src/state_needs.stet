// Tells tasks what has become of their needs. This happens in the change that publishes a need or
// gives it up, so no reply or crash can come between the two.
part of state

// This task has just published.
fn State.meet_need(edit self, need: TaskKey) {
  claim @only_tells_tasks_since(old self)

  late_finish = @task(need).late_finish() else panic("it has published")
  for name in @needs.dependents_of(need) {
    invariant @only_tells_tasks_since(old self)

    @edit_task((need.0, name), dependent => dependent.meet_need(late_finish))
  }
}

// This task has just been given up if `change` is 1, or is no longer given up if it's -1. That
// passes to every task that it skips or stops skipping, and on from those.
fn State.spread_failure(edit self, origin: TaskKey, change: Int) {
  claim @only_tells_tasks_since(old self)

  (build, first) = origin

  // A task may be reached by thousands of its needs, so it's only edited once they're all counted.
  var failed_needs = Map<Name, Int>(), to_visit: List<Name> = [first]
  while to_visit.pop() is some(need) {
    for name in @needs.dependents_of((build, need)) {
      edit count = failed_needs.get_or_insert_by(name, () => @task((build, name)).failed_needs)
      was_skipped = count > 0
      count += change
      if (count > 0) != was_skipped { to_visit.push(name) }
    }
  }

  for name, count in failed_needs {
    invariant @only_tells_tasks_since(old self)

    @edit_task((build, name), task => task.set_failed_needs(count))
  }
}

// A running attempt at this task has just failed or been lost, which may have been its last try.
fn State.skip_dependents_if_given_up(edit self, key: TaskKey) {
  claim @only_tells_tasks_since(old self)

  if @task(key).stage() is :failed { @spread_failure(key, 1) }
}
