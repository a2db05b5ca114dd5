// How long the latest tasks of each kind took. It's shared by all builds, so a task that's the only
// one of its kind in a build is compared with earlier builds.
import server/store
import ./names { Name }

const durations_per_kind = 15
const max_kinds = 100_000  // After that, the kind that has gone longest unused is forgotten.

data Kind { durations: List<Duration>, used_at: Moment }
data KindIndexes { used_at: store.Index<Moment> }

KindIndexes is store.Indexes<Name, Kind> {
  fn add_keys(edit self, _name: Name, kind: Kind) { @used_at.add(kind.used_at) }
}

pub type History { kinds: store.Table<Name, Kind, store.InMemory, KindIndexes> = store.Table() }

pub History is store.Tables

pub fn History.new() -> History { History {} }

pub fn History.durations(self, kind: Name) -> List<Duration> { @kinds.get(kind)?.durations else [] }

pub fn History.sum_over_kinds(self, amount: fn(Name) -> Int) -> Int {
  var total = 0
  for row in @kinds.all() { total += amount(row.key()) }

  total
}

// How recording a duration has changed which kinds are remembered.
pub data Turnover { added: Name?, forgotten: Name? }

pub fn History.record(edit self, kind: Name, duration: Duration, now: Moment) -> Turnover {
  var durations = @durations(kind)
  added = if durations.is_empty() { some(kind) } else { none }
  if durations.size == durations_per_kind { _ = durations.remove(0) }
  durations.push(duration)
  @kinds.put(kind, Kind { durations, used_at: now })
  if @kinds.size() <= max_kinds { return Turnover { added, forgotten: none } }
  stalest = @kinds.remove_range_by(it => it.used_at, :all, limit: 1)
  Turnover { added, forgotten: stalest.first()?.0 }
}
