// The stored data, and how to read it and edit a task. The parts have its indexes, the rules that
// every change has to follow, the changes themselves, and the terms that claims use.
part state_indexes, state_rules
part state_work, state_attempts, state_needs, state_dropping
part state_terms, proofs/budgets, proofs/unmet_needs

import server/saved_state
import server/store
import ./allowance { Ledger }
import ./attempt { Attempt, Worker }
import ./health { Health }
import ./history { History }
import ./last_try_groups { FailureKey, GroupKey }
import ./memory { Memory }
import ./names { AttemptId, Budget, Name, Output }
import ./needs { Needs }
import ./ranking { Ranking }
import ./rejection { Rejection }
import ./roster { Readiness, Roster }
import ./tables { max_count, only_key }
import ./task { Mishap, Publication, Task }

pub data Build { budget: Budget }

// The names of the build and of the task.
pub type TaskKey = (Name, Name)

pub type State {
  pub readonly builds: store.Table<Name, Build> = store.Table(),
  pub readonly tasks: store.Table<TaskKey, Task, store.InMemory, TaskIndexes> = store.Table(),
  pub readonly needs: Needs = Needs.new(),
  pub readonly history: History = History.new(),
  pub ledger: Ledger = Ledger.new(),
  pub roster: Roster = Roster.new(),
  pub health: Health = Health.new(),
  pub ranking: Ranking = Ranking.new(),
  tasks_added: Int = 0,

  // This build has been dropped, but some of its rows have yet to be swept away.
  pub readonly dropping: Name? = none,
}

pub State is store.Tables

pub const database = saved_state.Database<State>.new()

pub fn State.new() -> State { State {} }

// ## Builds

pub fn State.has_build(self, name: Name) -> Bool { @builds.has(name) and @dropping != name }

pub fn State.duplicates_of(self, build: Name) -> Int {
  claim result == min(@duplicated_tasks(build).size(), max_count)

  @tasks.count_by(it => it.duplicated, build)
}

pub fn State.has_budget_left(self, name: Name) -> Bool {
  build = @builds.get(name) else panic("every task's build is stored")
  @duplicates_of(name) < build.budget
}

// ## Tasks

pub fn State.task(self, key: TaskKey) -> Task {
  @tasks.get(key) else panic("the caller has just found this task")
}

pub fn State.edit_task<T: Owned>(edit self, key: TaskKey, make_edit: fn(edit Task) -> T) -> T {
  var task = @task(key)
  had_duplicate = task.is_running(:duplicate)
  answer = @ledger.charge_for_edit(key, edit task, make_edit)
  if had_duplicate and not task.is_running(:duplicate) {
    // This task, or another that was waiting for the budget, may now get a duplicate.
    if task.can_be_duplicated() or not @has_budget_left(key.0) { @ranking.reconsider(key.0) }
  }

  @tasks.put(key, task)
  answer
}

pub fn State.has_backlog(self) -> Bool {
  claim result == any key: TaskKey { @tasks.row(key) is some(task) and task.is_in_backlog() }

  for _ in @tasks.all_by(it => it.backlog) { return true }

  false
}

pub fn State.unstarted_count(self) -> Int {
  claim result == min(@unstarted_tasks().size(), max_count)

  @tasks.count_by(it => it.unstarted, only_key)
}

// Returns the tasks that have a running attempt, including those that another has published.
pub fn State.busy_tasks(self) -> List<(TaskKey, Task)> { @tasks.all_by(it => it.running).to_list() }
