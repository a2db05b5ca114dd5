// Which machines are fit to run a duplicate. This isn't saved, so a restart forgets it.
import server/store
import ./names { Name }

const recovery_time = 2m

pub type Health {
  // The machines that were running a straggler at the latest survey. One slow attempt can't tell a
  // long task from a slow machine, so this leaves no mark.
  straggling: store.Table<Name, (), store.Unsaved> = store.Table(),

  // The last time that each machine had an attempt fail, get lost or be beaten by its duplicate.
  trouble_at: store.Table<Name, Moment, store.Unsaved> = store.Table(),
}

pub Health is store.Tables

pub fn Health.new() -> Health { Health {} }

pub fn Health.is_healthy(self, machine: Name) -> Bool {
  not @straggling.has(machine) and not @trouble_at.has(machine)
}

pub fn Health.set_straggling(edit self, machines: [Name]) {
  @straggling.clear()
  for machine in machines { @straggling.put(machine, ()) }
}

pub fn Health.note_trouble(edit self, machine: Name, now: Moment) { @trouble_at.put(machine, now) }

pub fn Health.forget_old_trouble(edit self, now: Moment) {
  for (machine, at) in @trouble_at.all().to_list() {
    if now - at >= recovery_time { @trouble_at.remove(machine) }
  }
}
