// Finds the first task on its last try that a machine may take. A million may be kept from it, so
// they're indexed in groups, by the machines that have failed them, and a whole group is ruled out
// at once.
import fnv
import server/store
import ./names { Name }
import ./proofs/counts { sizes_add_up }
import ./state { is_last_try_kept_from, State, TaskKey }
import ./tables { max_count, only_key }
import ./task { retry_pause, Task }

// One of the first few is usually free, and then the groups needn't be looked at.
const first_few = 20

// Lists the machines that have failed a task since its latest RETRY, and those that ever have.
pub type Group = (Text, Text)

pub fn group_of(task: Task) -> Group {
  claim every machine: Name {
    is_in(machine, result.0) == task.has_failed_on(machine, task.round_start)
      and is_in(machine, result.1) == task.has_failed_on(machine, 0)
  }

  (listed(task.failed_on(task.round_start)), listed(task.failed_on(0)))
}

fn listed(machines: Set<Name>) -> Text {
  claim every machine: Name { is_in(machine, result) == machines.has(machine) }

  var text = ""
  names = machines.keys().sorted()
  for done, name in names {
    invariant every machine: Name { is_in(machine, text) == names[..done].has(machine) }

    text = "{text} {name}"
  }

  text
}

spec fn is_in(machine: Name, list: Text) -> Bool { list.bytes.parts(' ').has(machine.bytes) }

// This keeps keys short. If two groups have the same hash, a search is only slower.
pub fn hash_of(group: Group) -> u64 { fnv.hash_64(group.1, earlier: fnv.hash_64(group.0)) }

// A machine that has failed a task, its group's hash, and when the machine was last heard from on
// it.
pub type HeardKey = (Name, u64, Moment)

pub fn add_heard_keys(edit index: store.Index<HeardKey>, hash: u64, task: Task) {
  for machine in task.failed_on(0) {
    attempts = task.attempts.filter(attempt => attempt.worker.machine == machine)
    heard_at = attempts.map(attempt => attempt.heard_at).max() else panic("it failed the task")
    index.add((machine, hash, heard_at))
  }
}

pub data LastTry { key: TaskKey, position: Int }

pub fn first_for(state: State, machine: Name, now: Moment) -> LastTry? {
  count = state.tasks.count_by(it => it.last_try, only_key)
  if count == 0 { return none }
  for row in state.tasks.all_by(it => it.last_try_at).limit(first_few) {
    if may_take(state, row.value(), machine, now) {
      return LastTry { key: row.key(), position: row.walk_key() }
    }
  }

  // This needs no look at the groups, however many there are, when all wait for one stuck machine.
  if count_failed_on(state, machine) == count
      and state.roster.has_machine(other => count_failed_on(state, other) == 0) {
    return none
  }

  var found = List<LastTry>()
  var next = state.tasks.all_by(it => it.group).limit(1).values()
  while next.pop() is some(member) {
    group = group_of(member)

    // This rules out every group with these failures since a RETRY, whatever came before it.
    if is_left_to_others(state, machine, member.failed_on(member.round_start)) {
      next = state.tasks.all_by(it => it.group).after(group.0).limit(1).values()
      continue
    }

    if first_in_group(state, member, machine, now) is some(first) { found.push(first) }
    next = state.tasks.all_by(it => it.group).after(group).limit(1).values()
  }

  found.min_by(last_try => last_try.position)
}

fn count_failed_on(state: State, machine: Name) -> Size {
  state.tasks.all_by(it => it.heard_at).under(machine).count()
}

fn first_in_group(state: State, member: Task, machine: Name, now: Moment) -> LastTry? {
  if is_group_kept_from(state, member, machine) { return none }

  // If the machine has just been on every one of them, none has to be read.
  hash = hash_of(group_of(member))
  rested = state.tasks
    .all_by(it => it.heard_at)
    .under((machine, hash))
    .through((machine, hash, now - retry_pause))
  if member.failed_on(0).has(machine) and rested.count() == 0 { return none }

  for row in state.tasks.all_by(it => it.group_at).under(hash) {
    task = row.value()
    if may_take(state, task, machine, now) {
      return LastTry { key: row.key(), position: task.position }
    }
  }

  none
}

// Confirms that `first_for` was right to find nothing. A proof can't follow its jumps through the
// indexes, so this goes by their counts.
pub fn are_all_kept_from(state: State, machine: Name, now: Moment) -> Bool {
  claim if result {
    every key: TaskKey {
      if state.tasks.row(key) is some(task) and task.waits_for_last_try() {
        is_last_try_kept_from(task, machine, now, state.roster)
      }
    }
  }

  var count = 0
  spec all = state.tasks.rows_with(it => it.last_try, only_key)
  spec var left = all
  groups = all_groups(state)
  for group in groups {
    invariant if all.size() < max_count { count + left.size() == all.size() }
    invariant every key: TaskKey {
      if left.has(key) { all.has(key) }
    }

    invariant every key: TaskKey {
      if state.tasks.row(key) is some(task) and all.has(key) and not left.has(key) {
        is_last_try_kept_from(task, machine, now, state.roster)
      }
    }

    invariant every key: TaskKey {
      if all.get(key) is some(task) and _rest.has(group_of(task)) { left.has(key) }
    }

    if not is_all_of_group_kept_from(state, group, machine, now) { return false }
    count += state.tasks.count_by(it => it.group, group)
    spec members = state.tasks.rows_with(it => it.group, group)
    spec rest = left.filter((key, _) => not members.has(key))
    proof sizes_add_up(left, members, rest)
    spec left = rest
  }

  count < max_count and count == state.tasks.count_by(it => it.last_try, only_key)
}

fn all_groups(state: State) -> Set<Group> {
  var groups = Set<Group>()
  var next = state.tasks.all_by(it => it.group).limit(1).values()
  while next.pop() is some(member) {
    group = group_of(member)
    next = state.tasks.all_by(it => it.group).after(group).limit(1).values()
    groups.add(group)
  }

  groups
}

fn is_all_of_group_kept_from(state: State, group: Group, machine: Name, now: Moment) -> Bool {
  claim if result {
    every key: TaskKey {
      if state.tasks.rows_with(it => it.group, group).get(key) is some(task) {
        is_last_try_kept_from(task, machine, now, state.roster)
      }
    }
  }

  for row in state.tasks.all_with_key(it => it.group, group) {
    invariant every key: TaskKey {
      if state.tasks.rows_with(it => it.group, group).get(key) is some(task) {
        _rest.rows_left().has(key) or is_last_try_kept_from(task, machine, now, state.roster)
      }
    }

    task = row.value()
    if is_group_kept_from(state, task, machine) { return true }
    if not task.avoids(machine, now) { return false }
  }

  true
}

fn may_take(state: State, task: Task, machine: Name, now: Moment) -> Bool {
  not task.avoids(machine, now) and not is_group_kept_from(state, task, machine)
}

// A broken machine fails at once, and so is always the first to ask. To stop it from using up every
// try, the last is kept for a machine that hasn't failed the task, so long as there may be one.
// Every machine may have failed it before a RETRY, so the same goes for this round on its own.
fn is_group_kept_from(state: State, member: Task, machine: Name) -> Bool {
  is_left_to_others(state, machine, member.failed_on(0))
    or is_left_to_others(state, machine, member.failed_on(member.round_start))
}

fn is_left_to_others(state: State, machine: Name, failed_on: Set<Name>) -> Bool {
  failed_on.has(machine) and not state.roster.is_all_on(failed_on)
}
