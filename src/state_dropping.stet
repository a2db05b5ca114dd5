// Drops a build. Removing a large one at once could take more memory than there is, so a DROP marks
// it, and it's then swept away in steps, each saved by itself. `changes.finish_drop` takes the
// steps, and every other change waits for them.
part of state

// Forgets a build, and takes the first step. Its attempts become unknown, so they're told to stop.
pub fn State.drop_build(edit self, name: Name, memory: Memory) {
  proved require @dropping is none
  claim if succeeds { @may_follow(old self) and @records_nothing_since(old self) }
  claim if succeeds and (old self).counts_needs_right() { @counts_live_needs_right() }

  if not @builds.has(name) { fail Rejection.missing }
  @dropping = name
  @ranking.clear()  // It may name this build's tasks. The next survey finds the others again.
  @sweep(memory)
}

// Takes one step, which removes as much of the build as there's memory for, but always something.
// Its needs go first, then its tasks, and the build itself last.
pub fn State.sweep(edit self, memory: Memory) {
  claim @has_swept_since(old self)
  claim if (old self).is_within_budgets() { @is_within_budgets() } by {
    stays_within_budgets(old self, self)
  }

  claim if (old self).counts_live_needs_right() { @counts_live_needs_right() } by {
    counts_follow_sweep(old self, self)
  }

  name = @dropping else return
  bytes = bytes_for_step(memory)
  if not @needs.drop_some(name, max(bytes / bytes_to_drop_need, 1)) { return }
  limit = 1 + @count_droppable(name, bytes)
  if @tasks.remove_range(:under(name), limit).size >= limit { return }
  @builds.remove(name)
  @ledger.release(name)
  @dropping = none
}

// Near the limit, the runtime stops a request that holds an eighth of what's left below 7/8 of it.
fn bytes_for_step(memory: Memory) -> Int {
  min((memory.limit / 8 * 7 - memory.in_use) / 16, 16 << 20)
}

// A step holds this much for each row that it removes, if that has the longest names. The figures
// were measured, and then rounded up.
const bytes_to_drop_need = 4_000
fn bytes_to_drop_task(task: Task) -> Int { 8_000 * (1 + task.attempts.size) }

// How many of the build's first tasks can be removed with this much memory.
fn State.count_droppable(self, build: Name, bytes: Int) -> Size {
  var count = 0, left = bytes
  for row in @tasks.all().under(build) {
    left -= bytes_to_drop_task(row.value())
    if left < 0 { break }
    count += 1
  }

  count
}
