// The stored data, and the rules that every change to it has to follow.
part state_dropping
part state_indexes
part state_rules
part state_needs
part state_terms
part proofs/budgets
part proofs/unmet_needs

import server/saved_state
import server/store
import ./allowance { Ledger }
import ./attempt { Attempt, Worker }
import ./health { Health }
import ./history { History }
import ./last_tries { Group, HeardKey }
import ./memory { Memory }
import ./names { AttemptId, Budget, Name, Output }
import ./needs { Needs }
import ./ranking { Ranking }
import ./rejection { Rejection }
import ./roster { Roster }
import ./task { Publication, Task }

const max_builds = 10_000
const max_tasks_per_build = 100_000
const max_tasks = 1_000_000
const max_needs = 2_000_000

pub data Build { budget: Budget }

// The names of the build and of the task.
pub type TaskKey = (Name, Name)

pub const only_key = 0  // for an index that's only used for counting

pub type State {
  pub readonly builds: store.Table<Name, Build> = store.Table(),
  pub readonly tasks: store.Table<TaskKey, Task, store.InMemory, TaskIndexes> = store.Table(),
  pub readonly needs: Needs = Needs.new(),
  pub readonly history: History = History.new(),
  pub ledger: Ledger = Ledger.new(),
  pub roster: Roster = Roster.new(),
  pub health: Health = Health.new(),
  pub ranking: Ranking = Ranking.new(),
  tasks_added: Int = 0,

  // This build has been dropped, but some of its rows have yet to be swept away.
  pub readonly dropping: Name? = none,
}

pub State is store.Tables

pub const database = saved_state.Database<State>.new()

pub fn State.new() -> State { State {} }

// ## Builds

pub fn State.has_build(self, name: Name) -> Bool { @builds.has(name) and @dropping != name }

// Opening a build again with the same budget does nothing, so the request is safe to repeat.
pub fn State.open_build(edit self, name: Name, budget: Budget, memory: Memory) {
  claim if succeeds { @may_follow(old self) and @records_nothing_since(old self) }
  claim @meets_no_need_since(old self)

  if @builds.get(name) is some(build) {
    if build.budget != budget { fail Rejection.exists }
    return
  }

  if @builds.size() >= max_builds { fail Rejection.full }
  allowance.admit_build(edit self, name, memory)
  @builds.insert(name, Build { budget })
}

pub fn State.duplicates_of(self, build: Name) -> Int {
  claim result == min(@duplicated_tasks(build).size(), 1 << 50)

  @tasks.count_by(it => it.duplicated, build)
}

pub fn State.has_budget_left(self, name: Name) -> Bool {
  build = @builds.get(name) else panic("every task's build is stored")
  @duplicates_of(name) < build.budget
}

// ## Tasks

// Adding a task again with the same kind and needs does nothing, so the request is safe to repeat.
pub fn State.add_task(edit self, key: TaskKey, kind: Name, named: [Name], memory: Memory) {
  claim if succeeds { @may_follow(old self) and @records_nothing_since(old self) }
  claim if succeeds and (old self).counts_needs_right() {
    @counts_needs_right() and @has_noted_needs(old self, key, named)
  }

  (build, _) = key
  if not @builds.has(build) { fail Rejection.missing }
  needs = without_repeats(named)
  if @tasks.get(key) is some(task) {
    has_same_needs = task.need_count == needs.size and needs.all(need => @needs.has(key, need))
    if task.kind != kind or not has_same_needs { fail Rejection.exists }
    return
  }

  task = @new_task(build, kind, needs)
  if @tasks.size() >= max_tasks or @tasks.count_under(build) >= max_tasks_per_build {
    fail Rejection.full
  }

  if @needs.size() + needs.size > max_needs { fail Rejection.full }
  allowance.admit_task(edit self, key, task, memory)
  @tasks.insert(key, task)
  @needs.add(key, needs)
  @tasks_added += 1
  proof counts_follow_new_task(old self, self, key, needs)
}

// Gives a task a new round of tries. If it was given up, that no longer skips its dependents.
pub fn State.retry_task(edit self, key: TaskKey) {
  claim @only_ends_attempts_of(old self)
  claim succeeds == (old self).may_retry(key)
  claim if succeeds { @has_retried(old self, key) }

  before = @tasks.get(key) else fail Rejection.missing
  stage = before.stage()
  if stage is :published { fail Rejection.published }
  if stage is :blocked | :skipped { fail Rejection.blocked }
  if not before.has_room_for_round() { fail Rejection.full }
  @edit_task(key, task => task.start_round())
  if stage is :failed { @spread_failure(key, -1) }
}

pub fn State.task(self, key: TaskKey) -> Task {
  @tasks.get(key) else panic("the caller has just found this task")
}

pub fn State.edit_task<T: Owned>(edit self, key: TaskKey, make_edit: fn(edit Task) -> T) -> T {
  var task = @task(key)
  had_duplicate = task.is_running(:duplicate)
  answer = @ledger.charge_for_edit(key, edit task, make_edit)
  if had_duplicate and not task.is_running(:duplicate) {
    // This task, or another that was waiting for the budget, may now get a duplicate.
    if task.can_be_duplicated() or not @has_budget_left(key.0) { @ranking.reconsider(key.0) }
  }

  @tasks.put(key, task)
  answer
}

pub fn State.has_backlog(self) -> Bool {
  claim result == any key: TaskKey { @tasks.row(key) is some(task) and task.is_in_backlog() }

  for _ in @tasks.all_by(it => it.backlog) { return true }

  false
}

pub fn State.unstarted_count(self) -> Int {
  claim result == min(@unstarted_tasks().size(), 1 << 50)

  @tasks.count_by(it => it.unstarted, only_key)
}

pub spec fn State.unstarted_tasks(self) -> SpecMap<TaskKey, Task> {
  @tasks.contents().filter((_, task) => task.is_unstarted())
}

// Says that more tasks have yet to start than there are idle workers. The store counts up to 2^50.
pub spec fn State.is_short_of_workers(self) -> Bool {
  min(@unstarted_tasks().size(), 1 << 50) > @roster.idle_count()
}

// Returns the tasks that have a running attempt, including those that another has published.
pub fn State.busy_tasks(self) -> List<(TaskKey, Task)> { @tasks.all_by(it => it.running).to_list() }

// ## Attempts

// Where an attempt is kept: in the task with this key, at this place in its list.
pub data Place { key: TaskKey, at: Size }

pub fn State.find_attempt(self, id: AttemptId) -> Place? {
  claim if result is some(place) {
    @tasks.row(place.key) is some(task) and task.place_of(id) == place.at
  }

  claim every other: TaskKey {
    if @tasks.row(other) is some(task) and task.place_of(id) is not none { result?.key == other }
  }

  (key, task) = try @tasks.find(it => it.attempt, id)
  at = task.attempts.find_where(attempt => attempt.id == id)
  Place { key, at: at else panic("the index has only the ids of a task's attempts") }
}

pub fn State.find_running_on(self, worker: Name) -> Place? {
  (key, task) = try @tasks.find(it => it.worker, worker)
  at = task.attempts.find_where(attempt => attempt.is_running() and attempt.worker.name == worker)
  Place { key, at: at else panic("the index has only the workers of running attempts") }
}

pub fn State.attempt(self, place: Place) -> Attempt { @task(place.key).attempts[place.at] }

// Presumes a running attempt's worker dead.
pub fn State.lose(edit self, place: Place, now: Moment) {
  claim @only_ends_attempts_of(old self) and identical(@roster, old @roster)

  @edit_task(place.key, task => task.lose(place.at, now))
  @health.note_trouble(@attempt(place).worker.machine, now)
  prove @only_ends_attempts_of(old self)
  @skip_dependents_if_given_up(place.key)
}

// Ends an attempt whose worker can't finish it. One that has already ended stays as it is.
pub fn State.give_up(edit self, place: Place, now: Moment) {
  claim @only_ends_attempts_of(old self)

  attempt = @attempt(place)
  if not attempt.is_running() { return }
  @edit_task(place.key, task => task.give_up(place.at, now))
  @health.note_trouble(attempt.worker.machine, now)
  prove @only_ends_attempts_of(old self)
  @skip_dependents_if_given_up(place.key)
}

// Returns whether the task's output is now this one, from this attempt.
pub fn State.publish(edit self, place: Place, output: Output, now: Moment) -> Bool {
  claim @starts_nothing_since(old self)
  claim if (old self).counts_needs_right() { @counts_needs_right() } by {
    counts_stay_right(old self, self)
    counts_follow_output(old self, self, place.key)
  }

  claim every key: TaskKey {
    key == place.key or @publication(key) == (old self).publication(key)
  }

  claim if (old @tasks).row(place.key) is some(task)
      and task.attempts.get(place.at) is some(attempt) {
    result
        == (if task.publication is some(first) {
          first.by == place.at and first.output == output
        } else {
          true
        })
      and if result { @has_recorded(place.key, attempt.id, output) }
  }

  // Unless a duplicate has just won, this counts against no machine, however long the task took.
  claim if (old @tasks).row(place.key) is some(task) and place.at < task.attempts.size {
    if task.attempts[place.at].role is :original or task.publication is not none {
      identical(@health, old @health)
    }
  }

  stage_before = @task(place.key).stage()
  has_published = @edit_task(place.key, task => task.publish(place.at, output, now))
  if stage_before is not :published {
    task = @task(place.key)
    turnover = @history.record(task.kind, task.attempts[place.at].run_time(), now)
    @ledger.charge_for_kinds(turnover)
    if task.running_original_of(place.at) is some(beaten) {
      @health.note_trouble(beaten.worker.machine, now)
    }

    if stage_before is :failed { @spread_failure(place.key, -1) }
    @meet_need(place.key)
  }

  has_published
}

// Notes that a worker has called, after its request has been carried out.
pub fn State.hear_worker(edit self, worker: Worker, is_held_back: Bool, now: Moment) {
  claim identical(self, State { ..old self, roster: @roster })

  is_busy = @tasks.count_by(it => it.worker, worker.name) > 0
  @roster.hear(worker, if is_busy { :busy } else if is_held_back { :held_back } else { :idle }, now)
}

// The latest time that any attempt was heard from.
pub fn State.latest_time(self) -> Moment {
  var latest = Moment.epoch()
  for row in @tasks.all() {
    for attempt in row.value().attempts { latest = max(latest, attempt.heard_at) }
  }

  latest
}
