// Finds the attempts that are unusually slow, by comparing them with similar tasks.
import ./attempt { Attempt }
import ./history { History }
import ./names { Name }
import ./state { Place, TaskKey }
import ./task { Task }

// With fewer finished tasks of a kind than this, the running ones' estimates count too.
const min_finished = 3

const min_run_time = 1s

// `typical` is how long a task of its kind takes.
pub data Straggler { place: Place, typical: Duration }

// An attempt is straggling if it has half as long again still to go as a fresh one would take. Its
// first moments don't count, since they say little about its pace.
pub fn is_straggling(attempt: Attempt, typical: Duration, now: Moment) -> Bool {
  // A fresh attempt of typical speed would beat a straggler.
  claim if result and typical >= 0s { attempt.expected_finish() - now > typical }

  attempt.is_running()
    and now - attempt.started_at >= max(typical / 4, min_run_time)
    and attempt.expected_finish() - now > typical + typical / 2
}

// Returns the stragglers among these tasks' attempts. The worst comes first, which is the one that
// is expected to finish last, and ties keep the tasks' order.
pub fn find(busy: [(TaskKey, Task)], history: History, now: Moment) -> List<Straggler> {
  typical_times = typical_by_kind(busy, history)
  var found = List<(Duration, Straggler)>()
  for (key, task) in busy {
    if task.stage() is not :running { continue }
    typical = typical_times.get(task.kind) else continue
    for at, attempt in task.attempts {
      if is_straggling(attempt, typical, now) {
        found.push(
          (attempt.expected_finish() - now, Straggler { place: Place { key, at }, typical })
        )
      }
    }
  }

  found.sort_by(((time_left, _)) => -time_left)
  found.map(((_, straggler)) => straggler)
}

// A kind is left out if nothing is known about it yet.
fn typical_by_kind(busy: [(TaskKey, Task)], history: History) -> Map<Name, Duration> {
  var estimates = Map<Name, List<Duration>>()
  for (_, task) in busy {
    if task.stage() is not :running { continue }
    edit of_kind = estimates.get_or_insert(task.kind, [])
    for attempt in task.attempts {
      if attempt.is_running() and attempt.progress.percent > 0 {
        of_kind.push(attempt.expected_finish() - attempt.started_at)
      }
    }
  }

  var typical_times = Map<Name, Duration>()
  for kind, of_kind in estimates {
    finished = history.durations(kind)
    samples = if finished.size >= min_finished { finished } else { finished + of_kind }
    if median(samples) is some(typical) { typical_times[kind] = typical }
  }

  typical_times
}

// Of two middle values it takes the lower, so that the slower of two tasks can stand out.
fn median(samples: [Duration]) -> Duration? {
  if samples.is_empty() { none } else { samples.sorted()[(samples.size - 1) / 2] }
}
