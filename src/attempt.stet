// One worker's attempt at a task, and the estimate of when it will finish.
import ./names { AttemptId, Name, Percent }

// An attempt's pace follows roughly its latest 10%, so a machine that slows down is soon noticed.
const pace_window = 10

pub data Worker { name: Name, machine: Name }

// An original is started when its task has no attempt running, so a retry is one too. A duplicate
// is started beside a running original, and becomes the original if it takes over.
pub type Role = original | duplicate

pub type Status =
  | running    // As far as we know, its worker is still at it.
  | published  // Its output is the task's.
  | stopped    // It has been told to stop.
  | failed     // Its worker said that it couldn't finish.
  | lost       // Its worker is presumed dead, but may return.

pub data Progress {
  percent: Percent = 0,
  reached_at: Moment,   // When that percentage was first reported.
  pace: Duration = 0s,  // How long 1% takes.
}

pub data Attempt {
  id: AttemptId,
  worker: Worker,
  role: Role,
  status: Status = :running,
  started_at: Moment,
  heard_at: Moment,  // Its latest sign of life, which is its end once it isn't running.
  progress: Progress,
  head_start: Duration? = none,  // If it has taken over, how long it had run by then.
  has_given_way: Bool = false,   // Whether it was told that its worker was needed.
}

pub fn Attempt.new(id: AttemptId, worker: Worker, role: Role, now: Moment) -> Attempt {
  Attempt {
    id,
    worker,
    role,
    started_at: now,
    heard_at: now,
    progress: Progress { reached_at: now },
  }
}

pub fn Attempt.is_running(self) -> Bool { @status is :running }

// One that has taken over still counts as a duplicate in the report and in its task's limits.
pub fn Attempt.began_as_duplicate(self) -> Bool {
  // The rules on machines, health and waiting tasks find duplicates by this.
  claim if @role is :duplicate or @head_start is not none { result }

  @role is :duplicate or @head_start is not none
}

pub fn Attempt.take_over(edit self, head_start: Duration) {
  @role = :original
  @head_start = head_start
}

pub fn Attempt.run_time(self) -> Duration { @heard_at - @started_at }

pub fn Attempt.end(edit self, status: Status, now: Moment) {
  @status = status
  @heard_at = now
}

// A percentage that's no higher than before only shows that the worker is alive.
pub fn Attempt.hear(edit self, percent: Percent, now: Moment) {
  @heard_at = now
  gain = percent - @progress.percent
  if gain <= 0 { return }

  window = max(min(percent, pace_window), gain)
  window_time = @progress.pace * (window - gain) + (now - @progress.reached_at)
  @progress = Progress { percent, reached_at: now, pace: window_time / window }
}

// An attempt is expected to keep its pace. But one that has been stuck for a while is expected to
// take at least as long again, even at 99%.
pub fn Attempt.expected_finish(self) -> Moment {
  at_its_pace = @progress.reached_at + @progress.pace * (100 - @progress.percent)
  stuck_for = @heard_at - @progress.reached_at
  max(at_its_pace, @heard_at + stuck_for)
}
