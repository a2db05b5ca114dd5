// Lemmas for the proof that each task's count of unmet needs stays right, and what follows from it.
part of state

pub proof fn new_state_counts_live_needs_right() { claim State.new().counts_live_needs_right() }

pub proof fn right_counts_keep_the_rules(state: State, key: TaskKey) {
  require state.counts_needs_right()

  // **No attempt starts** before each of its task's needs has a recorded output.
  claim every need: Name {
    if state.attempt_count(key) > 0 and state.needs.holds(key, need) {
      state.publication((key.0, need)) is not none
    }
  }

  // **No task is left** blocked or skipped when all of its needs have outputs.
  claim if state.tasks.row(key) is some(task) and task.stage() is :blocked | :skipped {
    any need: Name {
      state.needs.holds(key, need) and state.publication((key.0, need)) is none
    }
  }
}

pub proof fn counts_stay_right(before: State, after: State) {
  claim if before.counts_needs_right() and after.meets_no_need_since(before) {
    after.counts_needs_right()
  } by {
    prove every key: TaskKey {
      after.unmet_needs_of(key).size() == before.unmet_needs_of(key).size()
    }
  }
}

proof fn same_keys_same_size(a: SpecMap<TaskKey, Task>, b: SpecMap<TaskKey, Task>) {
  claim if every key: TaskKey { a.has(key) == b.has(key) } { a.size() == b.size() }
}

// Says that this task has its first output, that just those that need it have one less unmet need,
// and that nothing else has changed that `counts_needs_right` speaks of.
spec fn State.has_met_since(self, before: State, need: TaskKey) -> Bool {
  identical(@needs, before.needs)
    and before.publication(need) is none
    and @publication(need) is not none
    and @counts_down_since(before, need)
    and every key: TaskKey { key == need or @publication(key) == before.publication(key) }
}

spec fn State.counts_down_since(self, before: State, need: TaskKey) -> Bool {
  every key: TaskKey {
    if before.tasks.row(key) is some(was) {
      is_dependent = key.0 == need.0 and before.needs.holds(key, need.1)
      @tasks.row(key) is some(task)
        and task.unmet_needs == was.unmet_needs - if is_dependent { 1 } else { 0 }
    } else {
      @tasks.row(key) is none
    }
  }
}

proof fn counts_follow_output(before: State, after: State, need: TaskKey) {
  claim if before.counts_needs_right() and after.has_met_since(before, need) {
    after.counts_needs_right()
  } by {
    prove every key: TaskKey {
      is_dependent = key.0 == need.0 and before.needs.holds(key, need.1)
      after.unmet_needs_of(key).size()
        == before.unmet_needs_of(key).size() - if is_dependent { 1 } else { 0 }
    } by {
      same_keys_same_size(after.unmet_needs_of(key), before.unmet_needs_of(key).without(need))
    }
  }
}

proof fn counts_follow_sweep(before: State, after: State) {
  claim if before.counts_live_needs_right() and after.has_swept_since(before) {
    after.counts_live_needs_right()
  } by {
    prove every key: TaskKey {
      before.dropping == key.0
        or after.unmet_needs_of(key).size() == before.unmet_needs_of(key).size()
    } by {
      same_keys_same_size(after.unmet_needs_of(key), before.unmet_needs_of(key))
    }
  }
}

// Those of the tasks with these names that have no output.
spec fn State.unmet_among(self, build: Name, names: [Name]) -> SpecMap<TaskKey, Task> {
  @tasks.contents().filter((need, task) => {
    need.0 == build and names.has(need.1) and task.publication is none
  })
}

proof fn counts_follow_new_task(before: State, after: State, new: TaskKey, needs: [Name]) {
  claim if before.counts_needs_right() and after.has_added_since(before, new, needs) {
    after.counts_needs_right()
  } by {
    same_keys_same_size(after.unmet_needs_of(new), before.unmet_among(new.0, needs))
    prove every key: TaskKey {
      key == new or after.unmet_needs_of(key).size() == before.unmet_needs_of(key).size()
    } by {
      same_keys_same_size(after.unmet_needs_of(key), before.unmet_needs_of(key))
    }
  }
}

spec fn State.has_added_since(self, before: State, new: TaskKey, needs: [Name]) -> Bool {
  before.tasks.row(new) is none
    and @tasks.differs_only_at(before.tasks, new)
    and @tasks.row(new) is some(task)
    and task.unmet_needs == before.unmet_among(new.0, needs).size()
    and every need in needs { before.tasks.row((new.0, need)) is not none }
    and every key: TaskKey {
      every need: Name {
        @needs.holds(key, need)
          == (before.needs.holds(key, need) or (key == new and needs.has(need)))
      }
    }
}
