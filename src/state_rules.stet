// The rules that every change to the State has to follow.
part of state

pub State is saved_state.Stored {
  // This runs after every change, and nothing is saved if a rule is broken. Each `proved require`
  // also has it proved that no change can break that rule.
  fn rules(before: State, after: State, edit tx: saved_state.Tx) {
    kept_tasks = tx.keeps_rule(
      "a task and its output stay until its build is dropped",
      tasks_stay(before, after),
    )
    proved require kept_tasks

    kept_drop = tx.keeps_rule("what's left of a dropped build stays so", drop_stays(before, after))
    proved require kept_drop

    // Most changes add no task or duplicate. Seeing that once saves a large drop two long walks.
    adds_nothing = adds_no_task_or_duplicate(before, after)

    within_budget = adds_nothing or new_duplicates_fit_budgets(before, after)
    kept_within_budget = tx.keeps_rule("duplicates stay within their budget", within_budget)
    proved require kept_within_budget

    kept_budgets =
      tx.keeps_rule("no budget is lowered below what's running", budgets_cover(before, after))
    proved require kept_budgets

    have_builds = (adds_nothing or new_tasks_have_builds(before, after))
      and removed_builds_have_no_tasks(before, after)
    kept_have_builds = tx.keeps_rule("every task has its build", have_builds)
    proved require kept_have_builds

    backlog_first = adds_nothing or new_duplicates_pass_no_backlog(before, after)
    kept_backlog_first = tx.keeps_rule("no duplicate starts while there's a backlog", backlog_first)
    proved require kept_backlog_first

    // These are only proved, so they cost a change nothing.
    if not tx.skips_proof {
      proved require if before.is_within_budgets() { after.is_within_budgets() }
      proved require if before.counts_live_needs_right() { after.counts_live_needs_right() }
      proved require after.keeps_needs_of(before)
      proved require after.starts_duplicates_only_on_healthy(before)
      proved require after.starts_duplicates_only_after_waiting_tasks(before)
    }
  }
}

// A task is only removed once its build is dropped, and its output never changes.
fn tasks_stay(before: State, after: State) -> Bool {
  after.tasks.all_changes(before.tasks, (key, old_task, new_task) => {
    if new_task is none { return not after.has_build(key.0) }
    old_task?.publication is none or new_task?.publication == old_task?.publication
  })
}

// A build that's being swept away doesn't come back.
fn drop_stays(before: State, after: State) -> Bool {
  before.dropping is not some(name) or not after.has_build(name)
}

fn adds_no_task_or_duplicate(before: State, after: State) -> Bool {
  after.tasks.all_changes(before.tasks, (_, old_task, new_task) => {
    old_task is not none and not gains_duplicate(old_task, new_task)
  })
}

fn new_duplicates_fit_budgets(before: State, after: State) -> Bool {
  after.tasks.all_changes(before.tasks, (key, old_task, new_task) => {
    not gains_duplicate(old_task, new_task)
      or (after.builds.get(key.0) is some(build) and after.duplicates_of(key.0) <= build.budget)
  })
}

// A budget that has changed still covers the duplicates that are running.
fn budgets_cover(before: State, after: State) -> Bool {
  after.builds.all_changes(before.builds, (name, old_build, new_build) => {
    if old_build is not none and new_build is some(build) {
      after.duplicates_of(name) <= build.budget
    } else {
      true
    }
  })
}

fn new_tasks_have_builds(before: State, after: State) -> Bool {
  after.tasks.all_changes(before.tasks, (key, old_task, _) => {
    old_task is not none or after.builds.has(key.0)
  })
}

fn removed_builds_have_no_tasks(before: State, after: State) -> Bool {
  after.builds.all_changes(before.builds, (name, _, new_build) => {
    new_build is not none or after.tasks.count_under(name) == 0
  })
}

fn new_duplicates_pass_no_backlog(before: State, after: State) -> Bool {
  after.tasks.all_changes(before.tasks, (_, old_task, new_task) => {
    not gains_duplicate(old_task, new_task) or not after.has_backlog()
  })
}

fn gains_duplicate(old_task: Task?, new_task: Task?) -> Bool {
  new_task?.is_running(:duplicate) == true and old_task?.is_running(:duplicate) != true
}
