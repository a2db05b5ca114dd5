// Which machines are fit to run a duplicate. This isn't saved, since a restart's first patrol finds
// the slow ones again.
import server/store
import ./names { Name }

const recovery_time = 2m

// The last time that each machine ran a straggler, or had an attempt fail or go silent.
pub type Health { trouble_at: store.Table<Name, Moment, store.Unsaved> = store.Table() }

pub Health is store.Tables

pub fn Health.new() -> Health { Health {} }

pub fn Health.is_healthy(self, machine: Name) -> Bool { not @trouble_at.has(machine) }

pub fn Health.note_trouble(edit self, machine: Name, now: Moment) { @trouble_at.put(machine, now) }

pub fn Health.forget_old_trouble(edit self, now: Moment) {
  for (machine, at) in @trouble_at.all().to_list() {
    if now - at >= recovery_time { @trouble_at.remove(machine) }
  }
}
