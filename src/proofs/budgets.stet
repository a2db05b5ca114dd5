// Lemmas about counts of tasks, mostly for the proof that every build stays within its budget.
part of state

pub proof fn stays_within_budgets(before: State, after: State) {
  claim if before.is_within_budgets() and after.may_follow(before) {
    after.is_within_budgets()
  } by {
    prove every name: Name { after.duplicated_tasks(name).size() <= after.budget_of(name) } by {
      stays_within_budget(before, after, name)
    }
  }
}

proof fn stays_within_budget(before: State, after: State, name: Name) {
  require before.duplicated_tasks(name).size() <= before.budget_of(name)
  require after.may_follow(before)
  claim after.duplicated_tasks(name).size() <= after.budget_of(name)

  // Unless a task has gained a duplicate, the build has no more than it had, or none if it's gone.
  subset_is_no_larger(after.duplicated_tasks(name), before.duplicated_tasks(name))
  subset_is_no_larger(after.duplicated_tasks(name), SpecMap<TaskKey, Task>())
}

pub proof fn gains_one_duplicate_at_most(before: State, after: State, key: TaskKey) {
  require after.tasks.differs_only_at(before.tasks, key)
  claim after.duplicated_tasks(key.0).size() <= before.duplicated_tasks(key.0).size() + 1

  subset_is_no_larger(after.duplicated_tasks(key.0).without(key), before.duplicated_tasks(key.0))
}

proof fn subset_is_no_larger(few: SpecMap<TaskKey, Task>, many: SpecMap<TaskKey, Task>) {
  claim if every key: TaskKey {
    if few.has(key) { many.has(key) }
  } {
    few.size() <= many.size()
  }
}
