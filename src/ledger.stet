// Counts the memory that each build has been allowed. The process's own figure won't do for that,
// since it has nothing for the attempts to come, and may not fall when a build is dropped. This
// isn't saved, so it's counted again at each start.
import server/store
import ./names { Name }

const only_key = 0  // for a table of one row

pub type Ledger {
  builds: store.Table<Name, Size, store.Unsaved> = store.Table(),

  // This includes the kinds' times, which outlast their builds. It has no row until the count.
  total: store.Table<Int, Size, store.Unsaved> = store.Table(),
}

pub Ledger is store.Tables

pub fn Ledger.new() -> Ledger { Ledger {} }

pub fn Ledger.is_counted(self) -> Bool { @total.has(only_key) }

pub fn Ledger.bytes(self) -> Int { @total.get(only_key) else 0 }

// Starts a new count. Until the first, nothing is added.
pub fn Ledger.start(edit self, history_bytes: Size) {
  @builds.clear()
  @total.put(only_key, history_bytes)
}

pub fn Ledger.add(edit self, build: Name, bytes: Int) {
  if bytes == 0 or not @is_counted() { return }
  @builds.put(build, (@builds.get(build) else 0) + bytes)
  @add_to_total(bytes)
}

pub fn Ledger.add_to_total(edit self, bytes: Int) {
  if bytes != 0 and @total.get(only_key) is some(total) { @total.put(only_key, total + bytes) }
}

pub fn Ledger.remove(edit self, build: Name) {
  @add_to_total(-(@builds.get(build) else 0))
  @builds.remove(build)
}
