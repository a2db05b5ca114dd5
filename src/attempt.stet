// One worker's attempt at a task.
import ./names { AttemptId, Name }

pub data Worker { name: Name, machine: Name }

pub type Status = running | lost

pub data Attempt { id: AttemptId, worker: Worker, status: Status = :running }

pub fn Attempt.is_running(self) -> Bool { @status is :running }
