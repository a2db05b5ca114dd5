// Accepts only as much work as there's memory to finish. Each build and task is charged to a ledger
// when it's added, with an allowance for its first try and its output, and is charged more if it
// goes beyond that. The process's own figure won't do instead, since it has nothing for the
// attempts to come, and may not fall when a build is dropped.
import error
import server/rules
import server/store
import ./history { Turnover }
import ./memory { Memory }
import ./names { Name }
import ./rejection { Rejection }
import ./state { database, State, TaskKey }
import ./tables { only_key }
import ./task { Task }

// ## The limits

const overhead = 8 << 20  // The code and the store's buffers take this much.

// New work is accepted while the ledger stays within this. The rest is for connections, for a
// rewrite of the store's log, and for tasks that go beyond their allowance.
fn limit_for_new_work(memory: Memory) -> Int { (memory.limit - overhead) / 2 }

// Tasks may go beyond their allowance until the ledger reaches this. Not much later the store would
// refuse every worker, and the runtime would stop requests.
fn limit_for_all_work(memory: Memory) -> Int { (memory.limit - overhead) / 3 * 2 }

pub fn admit_build(edit state: State, name: Name, memory: Memory) {
  admit(edit state, name, build_bytes(name), memory)
}

pub fn admit_task(edit state: State, key: TaskKey, task: Task, memory: Memory) {
  admit(edit state, key.0, task_bytes(key, task), memory)
}

fn admit(edit state: State, build: Name, bytes: Int, memory: Memory) {
  claim state.differs_only_in_ledger(old state)

  if not state.ledger.is_counted() { recount(edit state) }
  if state.ledger.bytes() + bytes > limit_for_new_work(memory) { fail Rejection.full }
  state.ledger.charge(build, bytes)
}

// Fails if a command has added to the ledger and left it over the limit for all work.
pub fn check_growth(bytes_before: Int, bytes_after: Int, memory: Memory) {
  if bytes_after > max(bytes_before, limit_for_all_work(memory)) {
    fail error.new(507, "tasks have gone too far beyond their allowance of memory")
  }
}

// ## The charges
// These were measured, and then rounded up. README.md has them as a table.

// A task is allowed one try, and this many characters for its worker, machine and output together.
const allowed_text = 150

fn build_bytes(name: Name) -> Int { 300 + 3 * name.size }

fn kind_bytes(name: Name) -> Int { 200 + 3 * name.size }

fn task_bytes(key: TaskKey, task: Task) -> Int {
  key_size = key.0.size + key.1.size
  own = 360 + 4 * key_size + 2 * task.kind.size
  needs = task.need_count * (40 + 2 * key.1.size)

  // One change may have to edit every task that has needs, and holds copies of them meanwhile.
  copies = if task.need_count > 0 and task.publication is none { 2 * own } else { 0 }

  text = task.attempts.sum(attempt => attempt.worker.name.size + attempt.worker.machine.size)
    + (task.publication?.output.size else 0)
  beyond_allowance =
    max(task.attempts.size - 1, 0) * (200 + 2 * key_size) + max(text - allowed_text, 0) * 3 / 2
  own + needs + copies + beyond_allowance
}

// ## The ledger

// This isn't saved, so it's counted again at each start. Until then, nothing is charged.
pub type Ledger {
  builds: store.Table<Name, Size, store.Unsaved> = store.Table(),

  // This includes the kinds' times, which outlast their builds. It has no row until the count.
  total: store.Table<Int, Size, store.Unsaved> = store.Table(),
}

pub Ledger is store.Tables

pub fn Ledger.new() -> Ledger { Ledger {} }

pub fn Ledger.bytes(self) -> Int { @total.get(only_key) else 0 }

// Makes an edit to a task, and charges its build the difference.
pub fn Ledger.charge_for_edit<T: Owned>(
  edit self,
  key: TaskKey,
  edit task: Task,
  make_edit: fn(edit Task) -> T,
) -> T {
  bytes_before = task_bytes(key, task)
  answer = make_edit(edit task)
  @charge(key.0, task_bytes(key, task) - bytes_before)
  answer
}

pub fn Ledger.charge_for_kinds(edit self, turnover: Turnover) {
  if turnover.added is some(kind) { @add_to_total(kind_bytes(kind)) }
  if turnover.forgotten is some(kind) { @add_to_total(-kind_bytes(kind)) }
}

// Gives back all that a build was charged, once its last row has gone.
pub fn Ledger.release(edit self, build: Name) {
  @add_to_total(-(@builds.get(build) else 0))
  @builds.remove(build)
}

fn Ledger.is_counted(self) -> Bool { @total.has(only_key) }

fn Ledger.charge(edit self, build: Name, bytes: Int) {
  if bytes == 0 or not @is_counted() { return }
  @builds.put(build, (@builds.get(build) else 0) + bytes)
  @add_to_total(bytes)
}

fn Ledger.add_to_total(edit self, bytes: Int) {
  if bytes != 0 and @total.get(only_key) is some(total) { @total.put(only_key, total + bytes) }
}

// ## Counting after a start

// A server that's too full for this still has to start, so that a build can be dropped. The count
// is then left to the next BUILD or TASK.
pub fn count_at_start() {
  database.change(rules.no_caller(), (state, tx) => {
    tx.allow_when_full()
    recount(edit state)
  }) catch e {
    Log.line("can't count the builds' memory yet: {e}")
  }
}

pub fn recount(edit state: State) {
  claim state.differs_only_in_ledger(old state)

  state.ledger.builds.clear()
  state.ledger.total.put(only_key, state.history.sum_over_kinds(kind => kind_bytes(kind)))
  for name in state.builds.all().keys() {
    var bytes = build_bytes(name)
    for row in state.tasks.all().under(name) { bytes += task_bytes(row.key(), row.value()) }

    state.ledger.charge(name, bytes)
  }
}
