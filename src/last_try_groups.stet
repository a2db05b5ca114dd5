// The tasks that wait for their last tries are indexed in groups, by the machines that have failed
// them. Who may have a last try depends on those machines, so a whole group can be judged at once.
import fnv
import server/store
import ./names { Name }
import ./state { State }
import ./task { Task }

// Each of these lists the machines that have failed a task, in order, with a space before each.
pub data Group { since_retry: Text, ever: Text }

// An index can be searched by the first part of a tuple, but not of a record.
pub type GroupKey = (Text, Text)

pub fn Group.key(self) -> GroupKey { (@since_retry, @ever) }

pub fn group_of(task: Task) -> Group {
  claim every machine: Name {
    is_in(machine, result.since_retry) == task.has_failed_on(machine, task.round_start)
      and is_in(machine, result.ever) == task.has_failed_on(machine, 0)
  }

  Group { since_retry: listed(task.failed_on(task.round_start)), ever: listed(task.failed_on(0)) }
}

fn listed(machines: Set<Name>) -> Text {
  claim every machine: Name { is_in(machine, result) == machines.has(machine) }

  var text = ""
  names = machines.keys().sorted()
  for done, name in names {
    invariant every machine: Name { is_in(machine, text) == names[..done].has(machine) }

    text = "{text} {name}"
  }

  text
}

spec fn is_in(machine: Name, list: Text) -> Bool { list.bytes.parts(' ').has(machine.bytes) }

// This keeps keys short. If two groups have the same hash, a search is only slower.
pub fn Group.hash(self) -> u64 { fnv.hash_64(@ever, earlier: fnv.hash_64(@since_retry)) }

// A machine that has failed a task, its group's hash, and when the machine was last heard from on
// it.
pub type FailureKey = (Name, u64, Moment)

pub fn add_failure_keys(edit index: store.Index<FailureKey>, hash: u64, task: Task) {
  for machine in task.failed_on(0) {
    attempts = task.attempts.filter(attempt => attempt.worker.machine == machine)
    heard_at = attempts.map(attempt => attempt.heard_at).max() else panic("it failed the task")
    index.add((machine, hash, heard_at))
  }
}

// ## Going from group to group
// Each of these returns one task of a group, which stands for them all.

pub fn member_of_first_group(state: State) -> Task? {
  state.tasks.all_by(it => it.last_try_by_group).limit(1).values().pop()
}

pub fn member_of_next_group(state: State, group: Group) -> Task? {
  state.tasks.all_by(it => it.last_try_by_group).after(group.key()).limit(1).values().pop()
}

// Also passes over the groups that have the same failures since a RETRY. Given just the first part
// of a key, `after` skips every key that begins with it.
pub fn member_of_next_unlike_group(state: State, group: Group) -> Task? {
  state.tasks.all_by(it => it.last_try_by_group).after(group.since_retry).limit(1).values().pop()
}
