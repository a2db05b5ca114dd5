// The terms in which claims speak of the State. None of this is compiled.
part of state

// No build has more duplicates running than its budget, and none runs without a build.
pub spec fn State.is_within_budgets(self) -> Bool {
  every name: Name { @duplicated_tasks(name).size() <= @budget_of(name) }
}

spec fn State.budget_of(self, name: Name) -> Int { @builds.row(name)?.budget else 0 }

// The tasks of this build that have a duplicate running. No task has two.
pub spec fn State.duplicated_tasks(self, build: Name) -> SpecMap<TaskKey, Task> {
  @tasks.contents().filter((key, task) => key.0 == build and task.is_running(:duplicate))
}

pub spec fn State.unstarted_tasks(self) -> SpecMap<TaskKey, Task> {
  @tasks.contents().filter((_, task) => task.is_unstarted())
}

// Says that more tasks have yet to start than there are idle workers.
pub spec fn State.is_short_of_workers(self) -> Bool {
  min(@unstarted_tasks().size(), max_count) > @roster.idle_count()
}

// What each command claims of its change. The rules are proved from this, which splits their proofs
// into small ones.
pub spec fn State.may_follow(self, before: State) -> Bool {
  @starts_duplicates_only_on_healthy(before)
    and @starts_duplicates_only_after_waiting_tasks(before)
    and @gains_duplicates_only_within_budget(before)
    and @gains_duplicates_only_without_backlog(before)
    and @keeps_needs_of(before)
    and @keeps_tasks_and_outputs_of(before)
    and @keeps_builds_of(before)
    and @adds_tasks_only_to_builds(before)
}

spec fn State.gains_duplicates_only_within_budget(self, before: State) -> Bool {
  every key: TaskKey {
    if gains_duplicate(before.tasks.row(key), @tasks.row(key)) {
      @builds.row(key.0) is some(build) and @duplicated_tasks(key.0).size() <= build.budget
    }
  }
}

spec fn State.gains_duplicates_only_without_backlog(self, before: State) -> Bool {
  every key: TaskKey {
    if gains_duplicate(before.tasks.row(key), @tasks.row(key)) {
      every other: TaskKey { @tasks.row(other)?.is_in_backlog() != true }
    }
  }
}

// Says that a task has only gone if its build is dropped, and that the others keep their outputs.
spec fn State.keeps_tasks_and_outputs_of(self, before: State) -> Bool {
  every key: TaskKey {
    if @tasks.row(key) is none {
      before.tasks.row(key) is none or @builds.row(key.0) is none or @dropping == key.0
    } else {
      before.publication(key) is none or @publication(key) == before.publication(key)
    }
  }
}

// Says that each build is as it was, or has gone along with all of its tasks.
spec fn State.keeps_builds_of(self, before: State) -> Bool {
  every name: Name {
    before.builds.row(name) is none
      or @builds.row(name) == before.builds.row(name)
      or (@builds.row(name) is none
        and every key: TaskKey { key.0 != name or @tasks.row(key) is none })
  }
}

spec fn State.adds_tasks_only_to_builds(self, before: State) -> Bool {
  every key: TaskKey {
    if before.tasks.row(key) is none and @tasks.row(key) is not none {
      @builds.row(key.0) is not none
    }
  }
}

// Says that nothing has changed but that rows of the build that was being dropped have gone. It
// stays marked until they all have.
pub spec fn State.has_swept_since(self, before: State) -> Bool {
  build = before.dropping else return identical(self, before)
  is_gone = @dropping is none
  (is_gone or @dropping == build)
    and identical(@health, before.health)
    and every name: Name {
      @builds.row(name) == if is_gone and name == build { none } else { before.builds.row(name) }
    }
    and every key: TaskKey {
      if key.0 == build and (is_gone or @tasks.row(key) is none) {
        @tasks.row(key) is none
      } else {
        identical(@tasks.row(key), before.tasks.row(key))
      }
    }
    and every key: TaskKey {
      every need: Name {
        if key.0 == build {
          not (is_gone and @needs.holds(key, need))
        } else {
          @needs.holds(key, need) == before.needs.holds(key, need)
        }
      }
    }
}

pub proof fn new_state_is_within_budgets() { claim State.new().is_within_budgets() }

spec fn State.starts_duplicates_only_on_healthy(self, before: State) -> Bool {
  every key: TaskKey {
    if @tasks.row(key) is some(task) {
      every at, attempt in task.attempts {
        if at >= before.attempt_count(key) and attempt.began_as_duplicate() {
          @health.is_healthy(attempt.worker.machine)
        }
      }
    }
  }
}

spec fn State.starts_duplicates_only_after_waiting_tasks(self, before: State) -> Bool {
  every key: TaskKey {
    if @tasks.row(key) is some(task) {
      every at, attempt in task.attempts {
        if at >= before.attempt_count(key) and attempt.began_as_duplicate() {
          @has_nothing_waiting_for(attempt.worker.machine, attempt.started_at, before.roster)
        }
      }
    }
  }
}

// Says that any task that's waiting is a last try, which this machine may not take.
pub spec fn State.has_nothing_waiting_for(
  self,
  machine: Name,
  now: Moment,
  roster: Roster,
) -> Bool {
  every key: TaskKey {
    if @tasks.row(key) is some(task) and task.stage() is :waiting {
      task.has_one_try_left() and is_last_try_kept_from(task, machine, now, roster)
    }
  }
}

// The machine was heard from on this task in the last 30 seconds, or the task has failed or been
// lost on it, and there may be a live machine on which it hasn't. That counts either all of its
// attempts, or those since its latest RETRY.
pub spec fn is_last_try_kept_from(task: Task, machine: Name, now: Moment, roster: Roster) -> Bool {
  is_too_soon = any tried in task.attempts {
    tried.worker.machine == machine and now - tried.heard_at < 30s
  }

  is_too_soon
    or may_have_better_than(task, machine, roster, 0)
    or may_have_better_than(task, machine, roster, task.round_start)
}

spec fn may_have_better_than(task: Task, machine: Name, roster: Roster, start: Int) -> Bool {
  may_have_other = not roster.is_complete() or any worker: Name {
    roster.machine_of(worker) is some(other) and not task.has_failed_on(other, start)
  }

  task.has_failed_on(machine, start) and may_have_other
}

spec fn State.attempt_count(self, key: TaskKey) -> Int { @tasks.row(key)?.attempts.size else 0 }

// Says that the builds, tasks and needs are those of `before`, that its outputs stay, and that no
// attempt has started.
pub spec fn State.starts_nothing_since(self, before: State) -> Bool {
  identical(@builds, before.builds) and identical(@needs, before.needs) and every key: TaskKey {
    (@tasks.row(key) is none) == (before.tasks.row(key) is none)
      and (before.publication(key) is none or @publication(key) == before.publication(key))
      and not gains_duplicate(before.tasks.row(key), @tasks.row(key))
      and @attempt_count(key) == before.attempt_count(key)
  }
}

// Says the same, and that no output has been recorded either.
pub spec fn State.starts_and_records_nothing_since(self, before: State) -> Bool {
  @starts_nothing_since(before)
    and @meets_no_need_since(before)
    and every key: TaskKey { @publication(key) == before.publication(key) }
}

// Says that nothing has changed but what tasks know of their needs.
spec fn State.only_tells_tasks_since(self, before: State) -> Bool {
  identical(self, State { ..before, tasks: @tasks, ranking: @ranking, ledger: @ledger })
    and every key: TaskKey {
      if before.tasks.row(key) is some(was) {
        @tasks.row(key) is some(task)
          and identical(task.attempts, was.attempts)
          and task.publication == was.publication
          and task.round_start == was.round_start
      } else {
        @tasks.row(key) is none
      }
    }
}

pub spec fn State.differs_only_in_ledger(self, before: State) -> Bool {
  identical(self, State { ..before, ledger: @ledger })
}

pub spec fn State.records_nothing_since(self, before: State) -> Bool {
  every key: TaskKey {
    if before.publication(key) is none { @publication(key) is none }
  }
}

pub spec fn State.publication(self, key: TaskKey) -> Publication? { @tasks.row(key)?.publication }

// Says that the task's output is this one, from this attempt.
pub spec fn State.has_recorded(self, key: TaskKey, id: AttemptId, output: Output) -> Bool {
  @tasks.row(key) is some(task)
    and task.publication is some(publication)
    and publication.output == output
    and task.attempts.get(publication.by)?.id == id
}

pub spec fn State.tasks_of(self, build: Name) -> SpecMap<TaskKey, Task> {
  @tasks.contents().filter((key, _) => key.0 == build)
}

pub spec fn State.knows(self, id: AttemptId) -> Bool {
  any key: TaskKey {
    @tasks.row(key) is some(task) and task.place_of(id) is not none
  }
}

// ## RETRY

// Says that the task has no output, that its needs all have theirs, and that five more tries fit.
pub spec fn State.may_retry(self, key: TaskKey) -> Bool {
  @tasks.row(key) is some(task)
    and task.publication is none
    and task.unmet_needs == 0
    and task.try_count() + 5 <= 20
}

// Says that the task has five tries left, and is waiting unless it was running. Its attempts are as
// they were.
pub spec fn State.has_retried(self, before: State, key: TaskKey) -> Bool {
  before.tasks.row(key) is some(was)
    and @tasks.row(key) is some(task)
    and identical(task.attempts, was.attempts)
    and task.tries_left() == 5
    and task.stage() == if was.stage() is :running { :running } else { :waiting }
}

// ## Needs

pub spec fn State.counts_needs_right(self) -> Bool { @counts_needs_right_outside(none) }

// A build that's being dropped loses its needs before its tasks, so it's left out.
pub spec fn State.counts_live_needs_right(self) -> Bool { @counts_needs_right_outside(@dropping) }

// Says that in every other build, each task's count of unmet needs is right, and no need is of or
// by a task that isn't there.
spec fn State.counts_needs_right_outside(self, build: Name?) -> Bool {
  every key: TaskKey {
    if build != key.0 and @tasks.row(key) is some(task) {
      task.unmet_needs == @unmet_needs_of(key).size()
    }
  }
    and every key: TaskKey {
      every need: Name {
        if build != key.0 and @needs.holds(key, need) {
          @tasks.row(key) is not none and @tasks.row((key.0, need)) is not none
        }
      }
    }
}

spec fn State.unmet_needs_of(self, key: TaskKey) -> SpecMap<TaskKey, Task> {
  @tasks.contents().filter((need, task) => {
    need.0 == key.0 and @needs.holds(key, need.1) and task.publication is none
  })
}

// Says that no task has gained or lost a need, unless its build is being dropped.
spec fn State.keeps_needs_of(self, before: State) -> Bool {
  every key: TaskKey {
    if before.tasks.row(key) is not none and @tasks.row(key) is not none and @dropping != key.0 {
      every need: Name { @needs.holds(key, need) == before.needs.holds(key, need) }
    }
  }
}

// Says that the task needs all of these, and no others if it's new.
pub spec fn State.has_noted_needs(self, before: State, key: TaskKey, named: [Name]) -> Bool {
  every need: Name {
    if named.has(need) {
      @needs.holds(key, need)
    } else {
      before.tasks.row(key) is not none or not @needs.holds(key, need)
    }
  }
}

// Says that nothing has changed that `counts_needs_right` speaks of.
pub spec fn State.meets_no_need_since(self, before: State) -> Bool {
  identical(@needs, before.needs) and every key: TaskKey {
    @tasks.row(key)?.unmet_needs == before.tasks.row(key)?.unmet_needs
      and (@publication(key) is none) == (before.publication(key) is none)
  }
}
