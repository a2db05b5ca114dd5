// Confirms, before a duplicate starts, that the search in last_tries.stet was right to find
// nothing. A proof can't follow that search's jumps through the indexes, but it can follow this. So
// this has its own walk, and shares only the rule, which is proved along with it.
import ./last_tries { is_kept_for_others }
import ./last_try_groups { Group, group_of }
import ./names { Name }
import ./proofs/counts { sizes_add_up }
import ./state { is_last_try_kept_from, State, TaskKey }
import ./tables { max_count, only_key }

// Whether this machine may take none of the last tries. The groups' sizes have to add up to the
// count of all last tries, which shows that no group was missed.
pub fn are_all_kept_from(state: State, machine: Name, now: Moment) -> Bool {
  claim if result {
    every key: TaskKey {
      if state.tasks.row(key) is some(task) and task.waits_for_last_try() {
        is_last_try_kept_from(task, machine, now, state.roster)
      }
    }
  }

  var count = 0
  spec all = state.tasks.rows_with(it => it.last_try, only_key)
  spec var left = all
  groups = all_groups(state)
  for group in groups {
    invariant if all.size() < max_count { count + left.size() == all.size() }
    invariant every key: TaskKey {
      if left.has(key) { all.has(key) }
    }

    invariant every key: TaskKey {
      if state.tasks.row(key) is some(task) and all.has(key) and not left.has(key) {
        is_last_try_kept_from(task, machine, now, state.roster)
      }
    }

    invariant every key: TaskKey {
      if all.get(key) is some(task) and _rest.has(group_of(task)) { left.has(key) }
    }

    if not is_group_kept_from(state, group, machine, now) { return false }
    count += state.tasks.count_by(it => it.last_try_by_group, group.key())
    spec members = state.tasks.rows_with(it => it.last_try_by_group, group.key())
    spec rest = left.filter((key, _) => not members.has(key))
    proof sizes_add_up(left, members, rest)
    spec left = rest
  }

  count < max_count and count == state.tasks.count_by(it => it.last_try, only_key)
}

fn all_groups(state: State) -> Set<Group> {
  var groups = Set<Group>()
  var next = state.tasks.all_by(it => it.last_try_by_group).limit(1).values()
  while next.pop() is some(member) {
    group = group_of(member)
    next = state.tasks.all_by(it => it.last_try_by_group).after(group.key()).limit(1).values()
    groups.add(group)
  }

  groups
}

fn is_group_kept_from(state: State, group: Group, machine: Name, now: Moment) -> Bool {
  claim if result {
    every key: TaskKey {
      if state.tasks.rows_with(it => it.last_try_by_group, group.key()).get(key) is some(task) {
        is_last_try_kept_from(task, machine, now, state.roster)
      }
    }
  }

  for row in state.tasks.all_with_key(it => it.last_try_by_group, group.key()) {
    invariant every key: TaskKey {
      if state.tasks.rows_with(it => it.last_try_by_group, group.key()).get(key) is some(task) {
        _rest.rows_left().has(key) or is_last_try_kept_from(task, machine, now, state.roster)
      }
    }

    task = row.value()

    // The group's other tasks have failed on the same machines as this one.
    prove every key: TaskKey {
      if state.tasks.rows_with(it => it.last_try_by_group, group.key()).get(key) is some(other) {
        every name: Name {
          other.has_failed_on(name, 0) == task.has_failed_on(name, 0)
            and other.has_failed_on(name, other.round_start)
              == task.has_failed_on(name, task.round_start)
        }
      }
    }

    if is_kept_for_others(state, task, machine) { return true }
    if not task.avoids(machine, now) { return false }
  }

  true
}
