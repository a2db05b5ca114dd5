// Tasks as the first version of the store saved them.
import ./attempt { Status }

// An original on slow and its duplicate on good, read back as a Task.
fn read_saved(original: Status, duplicate: Status) -> Task {
  attempts: List<Attempt> = [
    saved_attempt("slow", :original, original),
    saved_attempt("good", :duplicate, duplicate),
  ]
  publication = attempts
    .find_where(attempt => attempt.status is :published)
    .map(by => Publication { by, output: "out", time_saved: 0s })
  TaskV1 { kind: "cc", position: 0, attempts, publication }.upgraded()
}

fn saved_attempt(machine: Name, role: Role, status: Status) -> Attempt {
  worker = Worker { name: machine, machine }
  Attempt { ..Attempt(AttemptId(machine), worker, role, Moment.epoch()), status }
}

test "a saved duplicate that's running alone takes over, with nothing saved for the time before" {
  var task = read_saved(each(:failed, :lost), :running)
  expect not task.is_running(:duplicate) and task.can_be_duplicated()
  expect task.publish(1, "out", Moment.epoch() + 1m)
  expect task.publication?.time_saved == 0s
}

test "a saved duplicate doesn't take over if its original is running or has published" {
  expect read_saved(each(:running, :published), :running).is_running(:duplicate)
}

test "a saved duplicate bars its machine unless it gave way" {
  expect not read_saved(:running, :stopped).bars("good")
  expect read_saved(:running, each(:running, :failed, :lost)).bars("good")
}
