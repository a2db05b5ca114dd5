// How much memory the server has to spare, and how much its work takes. The figures were measured,
// and then rounded up.
import runtime
import system
import ./names { Name }
import ./state { TaskKey }
import ./task { Task }

// Both are in bytes.
pub data Memory { limit: Int, in_use: Int }

pub const ample = Memory { limit: system.no_limit, in_use: 0 }

pub fn measure() -> Memory {
  limit = runtime.read(:memory_limit) else return ample
  Memory { limit, in_use: runtime.read(:memory) else return ample }
}

const overhead = 8 << 20  // The code and the store's buffers take this much.

// New work is accepted while the ledger stays within this. The rest is for connections, for a
// rewrite of the store's log, and for tasks that go beyond their allowance.
pub fn Memory.for_new_work(self) -> Int { (@limit - overhead) / 2 }

// Tasks may go beyond their allowance until the ledger reaches this. Not much later the store would
// refuse every worker, and the runtime would stop requests.
pub fn Memory.for_all_work(self) -> Int { (@limit - overhead) / 3 * 2 }

// ## What the ledger counts

// A task is allowed one try, and this many characters for its worker, machine and output together.
const allowed_text = 150

pub fn for_build(name: Name) -> Int { 300 + 3 * name.size }

pub fn for_kind(name: Name) -> Int { 200 + 3 * name.size }

pub fn for_task(key: TaskKey, task: Task) -> Int {
  key_size = key.0.size + key.1.size
  own = 360 + 4 * key_size + 2 * task.kind.size
  needs = task.need_count * (40 + 2 * key.1.size)

  // One change may have to edit every task that has needs, and holds copies of them meanwhile.
  copies = if task.need_count > 0 and task.publication is none { 2 * own } else { 0 }

  text = task.attempts.sum(attempt => attempt.worker.name.size + attempt.worker.machine.size)
    + (task.publication?.output.size else 0)
  beyond_allowance =
    max(task.attempts.size - 1, 0) * (200 + 2 * key_size) + max(text - allowed_text, 0) * 3 / 2
  own + needs + copies + beyond_allowance
}

// ## Dropping a build

// What one step of a DROP may use. Near the limit, the runtime stops a request that holds an eighth
// of what's left below 7/8 of it.
pub fn Memory.for_dropping(self) -> Int { min((@limit / 8 * 7 - @in_use) / 16, 16 << 20) }

// A change holds this much for each row that it removes, if that has the longest names.
pub const to_drop_need = 4_000
pub fn to_drop_task(task: Task) -> Int { 8_000 * (1 + task.attempts.size) }
