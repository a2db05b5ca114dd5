// The ways to find a task other than by its key.
part of state

pub data TaskIndexes {
  backlog: store.Index<Int>,      // by position, if it waits for any try but its last
  unstarted: store.Index<Int>,    // under `only_key`, if it has yet to start
  running: store.Index<Int>,      // by position, if any attempt is running
  duplicated: store.Index<Name>,  // by build, if a duplicate is running
  attempt: store.Index<AttemptId>,
  worker: store.Index<Name>,  // by the workers that are running it

  // These have the tasks that wait for their last tries. See last_try_groups.stet.
  last_try: store.Index<Int>,  // under `only_key`
  last_try_by_position: store.Index<Int>,
  last_try_by_group: store.Index<GroupKey>,
  last_try_by_group_and_position: store.Index<(u64, Int)>,  // The group is given by its hash.
  last_try_by_failure: store.Index<FailureKey>,
}

pub TaskIndexes is store.Indexes<TaskKey, Task> {
  fn add_keys(edit self, key: TaskKey, task: Task) {
    claim every position: Int {
      @backlog.has(position)
        == ((old @backlog).has(position) or (task.is_in_backlog() and position == task.position))
    }

    claim @unstarted.has(only_key) == ((old @unstarted).has(only_key) or task.is_unstarted())
    claim every build: Name {
      @duplicated.has(build)
        == ((old @duplicated).has(build) or (task.is_running(:duplicate) and build == key.0))
    }

    claim every id: AttemptId {
      @attempt.has(id) == ((old @attempt).has(id) or task.attempts.any(attempt => attempt.id == id))
    }

    if task.is_in_backlog() { @backlog.add(task.position) }
    if task.waits_for_last_try() {
      group = last_try_groups.group_of(task)
      hash = group.hash()
      @last_try.add(only_key)
      @last_try_by_position.add(task.position)
      @last_try_by_group.add(group.key())
      @last_try_by_group_and_position.add((hash, task.position))
      last_try_groups.add_failure_keys(edit @last_try_by_failure, hash, task)
    }

    if task.attempts.any(attempt => attempt.is_running()) { @running.add(task.position) }
    if task.is_unstarted() { @unstarted.add(only_key) }
    if task.is_running(:duplicate) { @duplicated.add(key.0) }
    add_attempt_keys(edit @attempt, edit @worker, task)
  }
}

// If this loop were in `add_keys`, a proof wouldn't know that a walk by an index misses no row.
fn add_attempt_keys(edit ids: store.Index<AttemptId>, edit workers: store.Index<Name>, task: Task) {
  claim every id: AttemptId {
    ids.has(id) == ((old ids).has(id) or task.attempts.any(attempt => attempt.id == id))
  }

  for attempt in task.attempts {
    ids.add_unique(attempt.id)
    if attempt.is_running() { workers.add_unique(attempt.worker.name) }
  }
}
