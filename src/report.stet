// Adds up what a build's duplicates saved, and what effort came to nothing.
import ./attempt { Attempt }
import ./names { Name }
import ./state { State, TaskKey }
import ./task { Task }

type Report {
  tasks: Int = 0,
  published: Int = 0,
  failed: Int = 0,
  skipped: Int = 0,
  running_attempts: Int = 0,
  duplicates: Int = 0,
  duplicates_won: Int = 0,

  // Each attempt that has ended counts in just one of these. They're in microseconds, since a sum
  // of Durations is clamped, and so needn't be exact.
  useful: Int = 0,
  wasted_originals: Int = 0,
  wasted_duplicates: Int = 0,

  task_time_saved: Duration = 0s,
  first_start: Moment? = none,
  last_output: Moment = Moment.epoch(),
  last_output_without_duplicates: Moment = Moment.epoch(),  // This is an estimate.
}

// Returns the build's status, and then its figures as name=value.
pub fn describe(state: State, build: Name) -> Text { add_up(state, build).line() }

fn add_up(state: State, build: Name) -> Report {
  // Each of the build's attempts that has ended counts once: as useful if its output is the
  // recorded one, and otherwise as wasted.
  claim result.useful == total(state.tasks_of(build), winner_time)
  claim result.effort() == total(state.tasks_of(build), ended_time)

  var report = Report {}
  spec var left = state.tasks_of(build)
  for row in state.tasks.all().under(build) {
    invariant every key: TaskKey { identical(left.get(key), _rest.rows_left().get(key)) }
    invariant report.useful + total(left, winner_time) == total(state.tasks_of(build), winner_time)
    invariant report.effort() + total(left, ended_time) == total(state.tasks_of(build), ended_time)

    report.add_task(row.value())
    spec left = left.without(row.key())
  }

  report
}

spec fn total(tasks: SpecMap<TaskKey, Task>, time: fn(Task) -> Int) -> Int {
  tasks.entry_list().sum(entry => time(entry.value))
}

spec fn time_of(attempt: Attempt) -> Int { attempt.heard_at.micros() - attempt.started_at.micros() }

spec fn winner_time(task: Task) -> Int {
  if task.publication is some(first) and task.attempts.get(first.by) is some(winner) {
    time_of(winner)
  } else {
    0
  }
}

spec fn ended_time(task: Task) -> Int { time_of_ended(task.attempts) }

spec fn time_of_ended(attempts: [Attempt]) -> Int {
  attempts.sum(attempt => if attempt.status is :running { 0 } else { time_of(attempt) })
}

spec fn Report.effort(self) -> Int { @useful + @wasted_originals + @wasted_duplicates }

fn Report.add_task(edit self, task: Task) {
  claim @useful == old @useful + winner_time(task)
  claim @effort() == (old self).effort() + ended_time(task)

  @tasks += 1
  stage = task.stage()
  if stage is :failed { @failed += 1 }
  if stage is :skipped { @skipped += 1 }
  for attempt in task.attempts { @add_attempt(attempt) }

  publication = task.publication else return
  winner = task.attempts[publication.by]
  @published += 1
  if winner.began_as_duplicate() { @duplicates_won += 1 }
  @task_time_saved += publication.time_saved
  @last_output = max(@last_output, winner.heard_at)
  late_finish = task.late_finish() else panic("it has published")
  @last_output_without_duplicates = max(@last_output_without_duplicates, late_finish)
}

fn Report.add_attempt(edit self, attempt: Attempt) {
  @first_start = min(@first_start else attempt.started_at, attempt.started_at)
  if attempt.began_as_duplicate() { @duplicates += 1 }
  match attempt.status {
    :running => @running_attempts += 1
    :published => @useful += attempt.run_time().micros()
    :stopped | :failed | :lost => if attempt.began_as_duplicate() {
      @wasted_duplicates += attempt.run_time().micros()
    } else {
      @wasted_originals += attempt.run_time().micros()
    }
  }
}

// A report isn't final until the beaten attempts have stopped, since they're still wasting effort.
fn Report.status(self) -> Str {
  if @published + @failed + @skipped < @tasks or @running_attempts > 0 { return "running" }
  if @failed > 0 { "failed" } else { "done" }
}

fn Report.elapsed(self) -> Duration {
  if @first_start is some(start) and @published > 0 { @last_output - start } else { 0s }
}

fn Report.line(self) -> Text {
  figures = [
    "tasks={@tasks}",
    "published={@published}",
    "failed={@failed}",
    "duplicates={@duplicates}",
    "duplicates_won={@duplicates_won}",
    "elapsed_ms={@elapsed().ms()}",
    "saved_ms={(@last_output_without_duplicates - @last_output).ms()}",
    "task_saved_ms={@task_time_saved.ms()}",
    "useful_ms={@useful / 1_000}",
    "wasted_ms={(@wasted_originals + @wasted_duplicates) / 1_000}",
    "wasted_by_duplicates_ms={@wasted_duplicates / 1_000}",
    "skipped={@skipped}",
  ]
  "{@status()} {figures.join(" ")}"
}
