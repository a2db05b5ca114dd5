// The workers that have called lately. This isn't saved, so asking for work when there's none costs
// no write. After a restart it fills again as they call.
import server/store
import ./names { Name }

const max_workers = 10_000

data Presence { heard_at: Moment, is_idle: Bool }
data PresenceIndexes { heard_at: store.Index<Moment>, idle: store.Index<Int> }

const only_key = 0  // The `idle` index is only used for counting.

PresenceIndexes is store.Indexes<Name, Presence> {
  fn add_keys(edit self, _worker: Name, presence: Presence) {
    @heard_at.add(presence.heard_at)
    if presence.is_idle { @idle.add(only_key) }
  }
}

pub type Roster {
  workers: store.Table<Name, Presence, store.Unsaved, PresenceIndexes> = store.Table(),
}

pub Roster is store.Tables

pub fn Roster.new() -> Roster { Roster {} }

pub fn Roster.has_room_for(self, worker: Name) -> Bool {
  @workers.size() < max_workers or @workers.has(worker)
}

pub fn Roster.idle_count(self) -> Int { @workers.count_by(it => it.idle, only_key) }

pub fn Roster.hear(edit self, worker: Name, is_idle: Bool, now: Moment) {
  @workers.put(worker, Presence { heard_at: now, is_idle })
}

pub fn Roster.forget_silent(edit self, since: Moment) {
  for worker in @workers.all_by(it => it.heard_at).through(since).keys() { @workers.remove(worker) }
}
