// The workers that have called lately. This isn't saved, so asking for work when there's none costs
// no write. After a restart it fills again as they call.
import server/store
import ./attempt { Worker }
import ./names { Name }
import ./proofs/counts { sizes_add_up }
import ./tables { max_count, only_key }

const max_workers = 10_000

// Whether a worker that has no attempt running would be given a new task.
pub type Readiness =
  | ready
  | held_back  // At its latest NEXT, its machine had just failed too many tasks to be given more.

data Presence { machine: Name, heard_at: Moment, is_busy: Bool, readiness: Readiness }

data PresenceIndexes {
  machine: store.Index<Name>,
  heard_at: store.Index<Moment>,
  idle: store.Index<Int>,
}

PresenceIndexes is store.Indexes<Name, Presence> {
  fn add_keys(edit self, _worker: Name, presence: Presence) {
    @machine.add(presence.machine)
    @heard_at.add(presence.heard_at)
    if not presence.is_busy and presence.readiness is :ready { @idle.add(only_key) }
  }
}

pub type Roster {
  workers: store.Table<Name, Presence, store.Unsaved, PresenceIndexes> = store.Table(),

  // This has a row once every live worker has had time to call since the server started.
  complete: store.Table<Int, (), store.Unsaved> = store.Table(),
}

pub Roster is store.Tables

pub fn Roster.new() -> Roster { Roster {} }

pub fn Roster.has_room_for(self, worker: Name) -> Bool {
  @workers.size() < max_workers or @workers.has(worker)
}

pub fn Roster.idle_count(self) -> Int { @workers.count_by(it => it.idle, only_key) }

pub fn Roster.readiness_of(self, worker: Name) -> Readiness {
  @workers.get(worker)?.readiness else :ready
}

// Whether any live worker is on a machine that passes this test.
pub fn Roster.has_machine(self, test: fn(Name) -> Bool) -> Bool {
  var next = @workers.all_by(it => it.machine).limit(1).values()
  while next.pop() is some(presence) {
    if test(presence.machine) { return true }
    next = @workers.all_by(it => it.machine).after(presence.machine).limit(1).values()
  }

  false
}

// Whether every live worker is known to be on one of these machines.
pub fn Roster.is_all_on(self, machines: Set<Name>) -> Bool {
  claim result or not @is_complete() or any worker: Name {
    @machine_of(worker) is some(machine) and not machines.has(machine)
  }

  var count = 0
  spec var left = @workers.contents()
  for machine in machines {
    invariant if @is_complete() { count + left.size() == @workers.contents().size() }
    invariant every worker: Name {
      left.has(worker)
        == (@machine_of(worker) is some(its) and (_rest.has(its) or not machines.has(its)))
    }

    count += @workers.count_by(it => it.machine, machine)
    spec rest = left.filter((worker, _) => @machine_of(worker) != machine)
    proof sizes_add_up(left, @workers.rows_with(it => it.machine, machine), rest)
    spec left = rest
  }

  prove if left.keys().first() is some(worker) {
    @machine_of(worker) is some(machine) and not machines.has(machine)
  }

  @complete.has(only_key) and count == @workers.size()
}

// Says that every live worker is known and can be counted.
pub spec fn Roster.is_complete(self) -> Bool {
  @complete.row(only_key) is not none and @workers.contents().size() <= max_count
}

pub spec fn Roster.machine_of(self, worker: Name) -> Name? { @workers.row(worker)?.machine }

pub fn Roster.hear(edit self, worker: Worker, is_busy: Bool, readiness: Readiness, now: Moment) {
  @workers.put(worker.name, Presence { machine: worker.machine, heard_at: now, is_busy, readiness })
}

// The server has to have been listening ever since `since`.
pub fn Roster.forget_silent(edit self, since: Moment) {
  @complete.put(only_key, ())
  for worker in @workers.all_by(it => it.heard_at).through(since).keys() { @workers.remove(worker) }
}
