// One worker's attempt at a task.
import ./names { AttemptId, Name }

pub data Worker { name: Name, machine: Name }

pub type Status =
  | running    // As far as we know, its worker is still at it.
  | published  // Its output is the task's.
  | stopped    // It has been told to stop.
  | lost       // Its worker is presumed dead, but may return.

pub data Attempt { id: AttemptId, worker: Worker, status: Status = :running }

pub fn Attempt.is_running(self) -> Bool { @status is :running }
