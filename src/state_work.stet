// The work that a build's driver adds: builds, tasks, and new rounds of tries.
part of state

const max_builds = 10_000
const max_tasks_per_build = 100_000
const max_tasks = 1_000_000
const max_needs = 2_000_000

// Opening a build again with the same budget does nothing, so the request is safe to repeat.
pub fn State.open_build(edit self, name: Name, budget: Budget, memory: Memory) {
  claim if succeeds { @may_follow(old self) and @records_nothing_since(old self) }
  claim @meets_no_need_since(old self)

  if @builds.get(name) is some(build) {
    if build.budget != budget { fail Rejection.exists }
    return
  }

  if @builds.size() >= max_builds { fail Rejection.full }
  allowance.admit_build(edit self, name, memory)
  @builds.insert(name, Build { budget })
}

// Adding a task again with the same kind and needs does nothing, so the request is safe to repeat.
pub fn State.add_task(edit self, key: TaskKey, kind: Name, named: [Name], memory: Memory) {
  claim if succeeds { @may_follow(old self) and @records_nothing_since(old self) }
  claim if succeeds and (old self).counts_needs_right() {
    @counts_needs_right() and @has_noted_needs(old self, key, named)
  }

  (build, _) = key
  if not @builds.has(build) { fail Rejection.missing }
  needs = without_repeats(named)
  if @tasks.get(key) is some(task) {
    has_same_needs = task.need_count == needs.size and needs.all(need => @needs.has(key, need))
    if task.kind != kind or not has_same_needs { fail Rejection.exists }
    return
  }

  task = @new_task(build, kind, needs)
  if @tasks.size() >= max_tasks or @tasks.count_under(build) >= max_tasks_per_build {
    fail Rejection.full
  }

  if @needs.size() + needs.size > max_needs { fail Rejection.full }
  allowance.admit_task(edit self, key, task, memory)
  @tasks.insert(key, task)
  @needs.add(key, needs)
  @tasks_added += 1
  proof counts_follow_new_task(old self, self, key, needs)
}

// Gives a task a new round of tries. If it was given up, that no longer skips its dependents.
pub fn State.retry_task(edit self, key: TaskKey) {
  claim @starts_and_records_nothing_since(old self)
  claim succeeds == (old self).may_retry(key)
  claim if succeeds { @has_retried(old self, key) }

  before = @tasks.get(key) else fail Rejection.missing
  stage = before.stage()
  if stage is :published { fail Rejection.published }
  if stage is :blocked | :skipped { fail Rejection.blocked }
  if not before.has_room_for_round() { fail Rejection.full }
  @edit_task(key, task => task.start_round())
  if stage is :failed { @spread_failure(key, -1) }
}
