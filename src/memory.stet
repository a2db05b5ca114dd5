// How much memory the server has to spare, and how much its work takes. The figures were measured,
// and then rounded up.
import runtime
import system
import ./task { Task }

// Both are in bytes.
pub data Memory { limit: Int, in_use: Int }

pub const ample = Memory { limit: system.no_limit, in_use: 0 }

pub fn measure() -> Memory {
  limit = runtime.read(:memory_limit) else return ample
  Memory { limit, in_use: runtime.read(:memory) else return ample }
}

// What one step of a DROP may use. Near the limit, the runtime stops a request that holds an eighth
// of what's left below 7/8 of it.
pub fn Memory.for_dropping(self) -> Int { min((@limit / 8 * 7 - @in_use) / 16, 16 << 20) }

// A change holds this much for each row that it removes, if that has the longest names.
pub const to_drop_need = 4_000
pub fn to_drop_task(task: Task) -> Int { 8_000 * (1 + task.attempts.size) }
