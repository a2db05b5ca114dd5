// Counts the memory that each build has been allowed. The process's own figure won't do for that,
// since it has nothing for the attempts to come, and may not fall when a build is dropped. This
// isn't saved, so it's counted again at each start.
import server/store
import ./names { Name }

const only_key = 0  // for an index that's only used for a total, or a table of one row

data AccountIndexes { bytes: store.Index<Int> }

AccountIndexes is store.Indexes<Name, Size> {
  fn add_keys(edit self, _build: Name, bytes: Size) { @bytes.add_amount(only_key, bytes) }
}

pub type Ledger {
  builds: store.Table<Name, Size, store.Unsaved, AccountIndexes> = store.Table(),

  // The kinds' times outlast their builds. This has its row once everything has been counted.
  history: store.Table<Int, Size, store.Unsaved> = store.Table(),
}

pub Ledger is store.Tables

pub fn Ledger.new() -> Ledger { Ledger {} }

pub fn Ledger.total(self) -> Int {
  @builds.sum_by(it => it.bytes, only_key) + (@history.get(only_key) else 0)
}

pub fn Ledger.is_counted(self) -> Bool { @history.has(only_key) }

// Starts a new count. Until the first, nothing is added.
pub fn Ledger.start(edit self, history_bytes: Size) {
  @builds.clear()
  @history.put(only_key, history_bytes)
}

pub fn Ledger.add(edit self, build: Name, bytes: Int) {
  if bytes != 0 and @is_counted() { @builds.put(build, (@builds.get(build) else 0) + bytes) }
}

pub fn Ledger.add_history(edit self, bytes: Int) {
  if bytes != 0 and @history.get(only_key) is some(total) { @history.put(only_key, total + bytes) }
}

pub fn Ledger.remove(edit self, build: Name) { @builds.remove(build) }
