// Adds up what a build's duplicates saved, and what effort came to nothing.
import ./attempt { Attempt }
import ./names { Name }
import ./state { State }
import ./task { Task }

type Report {
  tasks: Int = 0,
  published: Int = 0,
  failed: Int = 0,
  running_attempts: Int = 0,
  duplicates: Int = 0,
  duplicates_won: Int = 0,

  // Each attempt that has ended counts in just one of these.
  useful: Duration = 0s,
  wasted_originals: Duration = 0s,
  wasted_duplicates: Duration = 0s,

  task_time_saved: Duration = 0s,
  first_start: Moment? = none,
  last_output: Moment = Moment.epoch(),
  last_output_without_duplicates: Moment = Moment.epoch(),  // This is an estimate.
}

// Returns the build's status, and then its figures as name=value.
pub fn describe(state: State, build: Name) -> Text {
  var report = Report {}
  for row in state.tasks.all().under(build) { report.add_task(row.value()) }

  report.line()
}

fn Report.add_task(edit self, task: Task) {
  @tasks += 1
  if task.stage() is :failed { @failed += 1 }
  for attempt in task.attempts { @add_attempt(attempt) }

  publication = task.publication else return
  winner = task.attempts[publication.by]
  @published += 1
  if winner.role is :duplicate { @duplicates_won += 1 }
  @task_time_saved += publication.time_saved
  @last_output = max(@last_output, winner.heard_at)
  @last_output_without_duplicates =
    max(@last_output_without_duplicates, winner.heard_at + publication.time_saved)
}

fn Report.add_attempt(edit self, attempt: Attempt) {
  @first_start = min(@first_start else attempt.started_at, attempt.started_at)
  if attempt.role is :duplicate { @duplicates += 1 }
  match attempt.status {
    :running => @running_attempts += 1
    :published => @useful += attempt.run_time()
    :stopped | :failed | :lost => match attempt.role {
      :original => @wasted_originals += attempt.run_time()
      :duplicate => @wasted_duplicates += attempt.run_time()
    }
  }
}

// A report isn't final until the beaten attempts have stopped, since they're still wasting effort.
fn Report.status(self) -> Str {
  if @published + @failed < @tasks or @running_attempts > 0 { return "running" }
  if @failed > 0 { "failed" } else { "done" }
}

fn Report.elapsed(self) -> Duration {
  if @first_start is some(start) and @published > 0 { @last_output - start } else { 0s }
}

fn Report.line(self) -> Text {
  figures = [
    "tasks={@tasks}",
    "published={@published}",
    "failed={@failed}",
    "duplicates={@duplicates}",
    "duplicates_won={@duplicates_won}",
    "elapsed_ms={@elapsed().ms()}",
    "saved_ms={(@last_output_without_duplicates - @last_output).ms()}",
    "task_saved_ms={@task_time_saved.ms()}",
    "useful_ms={@useful.ms()}",
    "wasted_ms={(@wasted_originals + @wasted_duplicates).ms()}",
    "wasted_by_duplicates_ms={@wasted_duplicates.ms()}",
  ]
  "{@status()} {figures.join(" ")}"
}
