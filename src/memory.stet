// How much memory the server may use, and how much it's using.
import runtime
import system

// Both are in bytes.
pub data Memory { limit: Int, in_use: Int }

pub const ample = Memory { limit: system.no_limit, in_use: 0 }

pub fn measure() -> Memory {
  limit = runtime.read(:memory_limit) else return ample
  Memory { limit, in_use: runtime.read(:memory) else return ample }
}
