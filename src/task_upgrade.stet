// Reads the tasks that were saved before a duplicate could take over.
part of task

type TaskV1 {
  kind: Name,
  position: Int,
  attempts: List<Attempt> = [],
  publication: Publication? = none,
}
  claim @attempts.size <= 20  // It had five tries and three duplicates at most.
  claim if @publication is some(publication) { publication.by < @attempts.size }
  claim every at, attempt in @attempts {
    (attempt.status is :published) == (@publication?.by == at)
  }

  // allow(slow-guard): a task has only a few attempts
  claim every later in 0..@attempts.size {
    every earlier in 0..later {
      if @attempts[later].role is :duplicate {
        @attempts[later].worker.machine != @attempts[earlier].worker.machine
      } else {
        not @attempts[earlier].is_running()
      }
    }
  }

  claim @attempts.count(attempt => attempt.is_running() and attempt.role is :duplicate) <= 1

pub TaskV1 is store.Row

// A duplicate that's running alone takes over, with nothing saved for the time before.
fn TaskV1.upgraded(self) -> Task {
  has_original = @attempts.any(attempt => attempt.is_running() and attempt.role is :original)
  attempts = @attempts.map(saved => {
    // Before there's an output, giving way is the only reason to be told to stop. After it, there
    // are no more duplicates, so it doesn't matter.
    has_given_way = @publication is none and saved.role is :duplicate and saved.status is :stopped
    var attempt = Attempt { ..saved, head_start: none, has_given_way }
    if @publication is none and not has_original and saved.is_running() { attempt.take_over(0s) }
    attempt
  })

  Task { kind: @kind, position: @position, attempts, publication: @publication }
}
