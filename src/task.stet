// One task and its attempts. Other modules can't write its fields.
import server/store
import ./attempt { Attempt, Worker }
import ./names { AttemptId, Name }

pub type Stage = waiting | running

pub type Task {
  pub readonly kind: Name,     // Tasks of one kind are expected to take about as long.
  pub readonly position: Int,  // Waiting tasks are handed out in this order.
  pub readonly attempts: List<Attempt> = [],
}

pub Task is store.Row

pub fn Task.new(kind: Name, position: Int) -> Task { Task { kind, position } }

pub fn Task.stage(self) -> Stage {
  if @attempts.any(attempt => attempt.is_running()) { :running } else { :waiting }
}

pub fn Task.start_original(edit self, id: AttemptId, worker: Worker) {
  require @stage() is :waiting

  @attempts.push(Attempt { id, worker })
}

// Stops waiting for a running attempt, whose worker is presumed dead.
pub fn Task.lose(edit self, at: Size) {
  require at < @attempts.size and @attempts[at].is_running()

  @attempts[at].status = :lost
}
