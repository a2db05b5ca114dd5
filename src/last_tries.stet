// Who may have a task's last try, and the search for the first that a machine may take.
import ./last_try_groups { Group, group_of }
import ./names { Name }
import ./state { State, TaskKey }
import ./tables { only_key }
import ./task { retry_pause, Task }

// ## The rule

fn may_take(state: State, task: Task, machine: Name, now: Moment) -> Bool {
  not task.avoids(machine, now) and not is_kept_for_others(state, task, machine)
}

// A broken machine fails at once, and so is always the first to ask. To stop it from using up every
// try, the last is kept for a machine that hasn't failed the task, so long as there may be one.
// Every machine may have failed it before a RETRY, so the same goes for this round on its own.
// The answer is the same for every task in a group.
pub fn is_kept_for_others(state: State, task: Task, machine: Name) -> Bool {
  is_ruled_out(state, machine, task.failed_on(0))
    or is_ruled_out(state, machine, task.failed_on(task.round_start))
}

// Whether this machine is one of those that failed, while some live machine may not be.
fn is_ruled_out(state: State, machine: Name, failed_on: Set<Name>) -> Bool {
  failed_on.has(machine) and not state.roster.is_all_on(failed_on)
}

// ## The search

const first_few = 20

pub data LastTry { key: TaskKey, position: Int }

// A million last tries may be kept from the machine, so this never goes through them one by one.
// Two shortcuts settle the usual cases, and otherwise it goes from group to group.
pub fn first_for(state: State, machine: Name, now: Moment) -> LastTry? {
  count = state.tasks.count_by(it => it.last_try, only_key)
  if count == 0 { return none }
  if among_first_few(state, machine, now) is some(first) { return first }
  if are_all_kept_for_one_machine(state, machine, count) { return none }
  search_groups(state, machine, now)
}

// One of the first few in the queue is usually free.
fn among_first_few(state: State, machine: Name, now: Moment) -> LastTry? {
  for row in state.tasks.all_by(it => it.last_try_by_position).limit(first_few) {
    if may_take(state, row.value(), machine, now) {
      return LastTry { key: row.key(), position: row.walk_key() }
    }
  }

  none
}

// Whether this machine has failed all `count` last tries, and some live machine has failed none.
// That's how things stand when they all wait for one stuck machine, however many groups there are.
fn are_all_kept_for_one_machine(state: State, machine: Name, count: Int) -> Bool {
  count_failed_on(state, machine) == count
    and state.roster.has_machine(other => count_failed_on(state, other) == 0)
}

fn count_failed_on(state: State, machine: Name) -> Size {
  state.tasks.all_by(it => it.last_try_by_failure).under(machine).count()
}

// Takes the first that the machine may have in each group, and returns the earliest of those.
fn search_groups(state: State, machine: Name, now: Moment) -> LastTry? {
  var found = List<LastTry>()
  var next = last_try_groups.member_of_first_group(state)
  while next.take() is some(member) {
    group = group_of(member)
    if is_ruled_out(state, machine, member.failed_on(member.round_start)) {
      // That goes for every group with these failures since a RETRY, whatever came before it.
      next = last_try_groups.member_of_next_unlike_group(state, group)
    } else {
      if first_in_group(state, group, member, machine, now) is some(first) { found.push(first) }
      next = last_try_groups.member_of_next_group(state, group)
    }
  }

  found.min_by(last_try => last_try.position)
}

fn first_in_group(
  state: State,
  group: Group,
  member: Task,
  machine: Name,
  now: Moment,
) -> LastTry? {
  if is_kept_for_others(state, member, machine) { return none }

  // If the machine has just been on every one of them, none has to be read.
  hash = group.hash()
  if member.failed_on(0).has(machine) and count_past_pause(state, hash, machine, now) == 0 {
    return none
  }

  for row in state.tasks.all_by(it => it.last_try_by_group_and_position).under(hash) {
    task = row.value()
    if may_take(state, task, machine, now) {
      return LastTry { key: row.key(), position: task.position }
    }
  }

  none
}

// How many tasks in the group with this hash the machine has failed, and has waited out its pause
// on.
fn count_past_pause(state: State, hash: u64, machine: Name, now: Moment) -> Size {
  state.tasks
    .all_by(it => it.last_try_by_failure)
    .under((machine, hash))
    .through((machine, hash, now - retry_pause))
    .count()
}
