// Random farms, checked against a plain model of who gets a duplicate, of which straggler, and of
// what it saves. It's written from README.md, and sees only the requests and replies.
import random
import ./crew { Crew, Job }

const machines: List<Text> = ["m0", "m1", "m2", "m3", "m4", "m5"]

// Each divides 100, so a job's reports give its finishing time exactly.
const task_seconds: List<Int> = [1, 2, 2, 2, 2, 2, 2, 2, 5, 10, 20, 50]

data AddedTask { name: Text, kind: Text }

// No two of its tasks have the same name, even in different builds.
data Model {
  crew: Crew,
  budgets: Map<Text, Int>,
  tasks: List<AddedTask>,
  run_times: Map<Text, List<Int>>,  // By kind.
  published: Set<Text>,
  dropped: Set<Text> = Set(),  // The ids of dropped builds' attempts.
  started_beside: Map<Text, Text> = Map(),  // The id of each duplicate's original.
  took_over: Map<Text, Int> = Map(),  // When each duplicate took over, if it has.
  marked_at: Map<Text, Int> = Map(),  // When a machine was last beaten, failed or was lost.
  stragglers: List<Job> = [],  // As of the latest survey.
  ended_by_survey: Int = 0,  // How many duplicates had ended or taken over by then.
  has_dropped: Bool = false,  // Whether a build has been dropped since.
  granted: Int = 0,  // How many checks expected a duplicate,
  contested: Int = 0,  // how many of those had stragglers of several builds to choose from,
  refused: Int = 0,  // and how many expected none, for health alone.
}

fn Model.new(budget: Int) -> Model {
  crew = Crew(budget)
  Model {
    budgets: Map.of_pairs([("app", budget)]),
    tasks: crew.jobs.map(job => AddedTask { name: job.task, kind: "cc" }),
    run_times: Map.of_pairs([("cc", crew.jobs.map(job => job.seconds))]),
    published: Set.of(crew.jobs.map(job => job.task)),
    crew,
  }
}

fn Model.position_of(self, job: Job) -> Size {
  @tasks.find_where(task => task.name == job.task) else panic("{job.task} was never added")
}

fn Model.kind_of(self, job: Job) -> Text { @tasks[@position_of(job)].kind }

fn Model.duplicates(self) -> List<Job> { @crew.jobs.filter(job => @started_beside.has(job.id)) }

// Whether this duplicate counts against its build's budget.
fn Model.uses_budget(self, duplicate: Job) -> Bool {
  duplicate.is_running and not @took_over.has(duplicate.id)
}

fn Model.ended_duplicates(self) -> Int { @duplicates().count(job => not @uses_budget(job)) }

// ## The rule

// Notes the stragglers, when the referee has just looked for them.
fn Model.note_stragglers(edit self) {
  @ended_by_survey = @ended_duplicates()
  @has_dropped = false
  reporting = @crew.jobs.filter(job => {
    job.is_running and not @published.has(job.task) and @crew.second > job.started
  })

  @stragglers = reporting.filter(job => {
    kind = @kind_of(job)
    finished = @run_times.get(kind) else []
    estimates = reporting.filter(other => @kind_of(other) == kind).map(other => other.seconds)
    samples = if finished.size < 3 { finished + estimates } else { copy finished.last_items(15) }
    typical = samples.sorted()[(samples.size - 1) / 2]
    4 * (@crew.second - job.started) >= typical
      and 2 * (job.started + job.seconds - @crew.second) > 3 * typical
  })
}

fn Model.is_healthy(self, machine: Text) -> Bool {
  is_marked = @marked_at.get(machine) is some(at) and @crew.second - at < 120
  not is_marked and not @stragglers.any(job => job.machine == machine)
}

// The stragglers that this machine may duplicate, if it's healthy.
fn Model.stragglers_for(self, machine: Text) -> List<Job> {
  duplicates = @duplicates()
  @stragglers.filter(straggler => {
    tries = @crew.jobs.filter(job => job.task == straggler.task)
    its_duplicates = duplicates.filter(job => job.task == straggler.task)
    budget = @budgets.get(straggler.build) else panic("a dropped build is opened again")
    tries.any(job => job.id == straggler.id and job.is_running)
      and not @published.has(straggler.task)
      and duplicates.count(job => @uses_budget(job) and job.build == straggler.build) < budget
      and its_duplicates.count(job => not job.has_given_way) < 3
      and its_duplicates.size < 10
      and not its_duplicates.any(job => @uses_budget(job))
      and not tries.any(job => job.machine == machine and not job.has_given_way)
  })
}

// How many seconds it saves if this job is the first to publish.
fn Model.seconds_saved_by(self, winner: Job) -> Int {
  original = @started_beside.get(winner.id) else return 0
  if winner.is_running and @took_over.get(winner.id) is some(at) { return at - winner.started }
  for job in @crew.jobs {
    is_try = not @started_beside.has(job.id)
    if job.is_running and job.task == winner.task and (job.id == original or is_try) {
      // One that has yet to report has no estimate.
      return if job.started == @crew.second { 0 } else { job.started + job.seconds - @crew.second }
    }
  }

  0
}

// After a duplicate ends or takes over, or a build is dropped, a duplicate may have to wait for the
// next survey.
fn Model.may_be_late(self) -> Bool { @has_dropped or @ended_duplicates() > @ended_by_survey }

// A new worker on each machine gets a duplicate just if there's one for it and it's healthy, and
// then it's of the straggler that will finish last.
fn Model.check_machines(edit self) {
  for machine in machines {
    offered = @stragglers_for(machine)
    worst = offered.max_by(job => (job.started + job.seconds, -@position_of(job)))
    var trial = copy @crew.farm
    reply = trial.send("NEXT newcomer {machine}")
    if worst is some(job) and @is_healthy(machine) {
      if reply == "WAIT" and @may_be_late() { continue }
      expect reply == "RUN a{@crew.jobs.size + 1} {job.build} {job.task}"
      @granted += 1
      if offered.any(other => other.build != job.build) { @contested += 1 }
    } else {
      expect reply == "WAIT"
      if worst is not none { @refused += 1 }
    }
  }
}

// ## What drivers do

fn Model.open_build(edit self, build: Str, budget: Int) {
  expect @crew.farm.send("BUILD {build} {budget}") == "OK"
  @budgets[build] = budget
}

// Drops a build, and opens another of the same name.
fn Model.replace_build(edit self, build: Str, budget: Int) {
  expect @crew.farm.send("DROP {build}") == "OK"
  @has_dropped = true
  for edit job in @crew.jobs {
    if job.build != build { continue }
    job.is_running = false
    @dropped.add(job.id)
  }

  @open_build(build, budget)
}

fn Model.add_task(edit self, build: Str, kind: Str) {
  name = "t{@tasks.size}"
  expect @crew.farm.send("TASK {build} {name} {kind}") == "OK"
  @tasks.push(AddedTask { name, kind })
}

// ## What workers do

fn Model.ask(edit self, machine: Str, seconds: Int, worker: Str) {
  if @crew.ask(machine, seconds, worker) == "WAIT" { return }
  started = @crew.jobs[@crew.jobs.size - 1]
  beside = @crew.jobs.first_where(job => job.is_running and job.task == started.task)
  if beside is some(original) and original.id != started.id {
    @started_beside[started.id] = original.id
  }
}

fn Model.ask_as_newcomer(edit self, machine: Str, seconds: Int) {
  @ask(machine, seconds, worker: "new{@crew.jobs.size}")
}

fn Model.task_saved_ms(edit self, build: Str) -> Int {
  (_, rest) = @crew.farm.send("REPORT {build}").cut_text(" task_saved_ms=")
  rest?.cut(' ').0.to_int() else panic("every report has that figure")
}

fn Model.publish(edit self, job: Job) {
  var saved_ms = @task_saved_ms(job.build)
  if not @published.has(job.task) {
    saved_ms += 1_000 * @seconds_saved_by(job)
    @published.add(job.task)
    @run_times.get_or_insert(@kind_of(job), []).push(@crew.second - job.started)
    for other in @crew.jobs {
      if other.is_running and @started_beside.get(job.id) == other.id {
        @marked_at[other.machine] = @crew.second
      }
    }
  }

  _ = @crew.publish(job.id)
  expect @task_saved_ms(job.build) == saved_ms
}

// The job's worker says that it has failed, or restarts and so loses it.
fn Model.abandon(edit self, job: Job, has_restarted: Bool) {
  if @dropped.has(job.id) {
    expect @crew.farm.send("FAIL {job.id}") == "STOP unknown"
    return
  }

  if job.is_running { @marked_at[job.machine] = @crew.second }
  for other in @crew.jobs {
    is_beside = job.is_running and other.is_running and @started_beside.get(other.id) == job.id
    if is_beside and not @published.has(job.task) { @took_over[other.id] = @crew.second }
  }

  if job.is_running and has_restarted {
    @ask(job.machine, 50, worker: job.worker.trim_prefix("{job.machine}-"))
  } else {
    @crew.fail_attempt(job.id)
  }

  // Any retry is started at once, since no duplicate starts while a task is waiting. It takes a new
  // machine if all the others have just tried the task.
  for machine in machines + ["own{@crew.jobs.size}"] {
    if @crew.farm.send("STATUS {job.build} {job.task}") == "OK waiting" {
      @ask_as_newcomer(machine, 50)
    }
  }
}

fn Model.work(edit self) {
  @crew.work(1)
  @note_stragglers()
  for job in @crew.finished_jobs() { @publish(job) }
}

fn Model.survey(edit self) {
  @crew.farm.wait(0)
  @note_stragglers()
}

// Adds a task more than there are idle workers, so a running duplicate has to give way. A second
// later, one worker runs them all.
fn Model.run_late_tasks(edit self) {
  count = @crew.farm.state.roster.idle_count() + 1
  for _ in 0..count { @add_task("app", "late") }

  @work()
  for _ in 0..count {
    @ask("quick", 1, worker: "1")
    @publish(copy @crew.jobs[@crew.jobs.size - 1])
  }
}

// ## The farms

fn Model.take_step(edit self, edit rng: random.Rng) {
  machine = machines[rng.below(machines.size)]
  seconds = task_seconds[rng.below(task_seconds.size)]
  recent = @crew.jobs.last_items(4)
  job = copy recent[rng.below(recent.size)]  // It may have ended already.
  match rng.below(100) {
    0..=19 => {
      @add_task("app", "cc")
      @ask_as_newcomer(machine, seconds)
    }
    20..=27 => @ask_as_newcomer(machine, seconds)
    28..=29 => @abandon(job, has_restarted: rng.below(2) == 0)
    30..=32 => @publish(job)
    else => @work()
  }
}

test "a machine is refused a duplicate for just the three reasons, and for no longer" {
  set_time_limit(120s)
  var granted = 0, refused = 0
  for seed in 0..20 {
    var rng = random.new(seed), model = Model(budget: 10_000)
    for _ in 0..400 {
      model.take_step(edit rng)
      model.survey()
      model.check_machines()
    }

    granted += model.granted
    refused += model.refused
  }

  // The runs would show little if machines were nearly always healthy, or nearly never.
  expect granted >= 5_000 and refused >= 5_000
}

const builds: List<Text> = ["app", "ap", "lib"]

// Here tasks start on machines of their own, which leaves the others healthy, and the budgets are
// small. So stragglers queue up for duplicates.
fn Model.take_crowded_step(edit self, edit rng: random.Rng) {
  build = builds[rng.below(builds.size)]
  machine = if rng.below(8) == 0 {
    copy machines[rng.below(machines.size)]
  } else {
    "own{@crew.jobs.size}"
  }

  seconds = task_seconds[rng.below(task_seconds.size)]
  recent = @crew.jobs.last_items(4)
  job = copy recent[rng.below(recent.size)]
  match rng.below(100) {
    0..=29 => {
      (kind, least_seconds) = if rng.below(3) == 0 { ("link", 5) } else { ("cc", 1) }
      @add_task(build, kind)
      @ask_as_newcomer(machine, if rng.below(4) == 0 { 50 } else { max(seconds, least_seconds) })
    }
    30..=54 => @ask_as_newcomer(machine, seconds)
    55..=60 => @abandon(job, has_restarted: rng.below(2) == 0)
    61..=66 if job.is_running => @publish(job)
    67 => @replace_build(build, budget: rng.below(3))
    else => @work()
  }
}

// Returns how many checks had a choice between builds. Each second ends with a survey anyway.
fn check_crowded_farm(seed: Int, surveys_each_step: Bool) -> Int {
  var rng = random.new(seed), model = Model(budget: 2)
  for build in builds[1..] { model.open_build(build, budget: 1) }

  for _ in 0..200 {
    model.take_crowded_step(edit rng)
    if surveys_each_step { model.survey() }
    model.check_machines()
  }

  model.contested
}

test "a duplicate is of the worst straggler of any kind, in any build that has budget left" {
  set_time_limit(120s)
  surveys_each_step = each(true, false)
  contested = List.filled_by(40, seed => check_crowded_farm(seed, surveys_each_step))

  // The runs would show little if there were seldom a choice.
  expect contested.sum() >= 2_000
}

// Here each machine has one worker, and a long task is added when the last has ended. Its attempts
// are mostly slow too, and often give way, so each task goes through many. Unless the farm is
// steady, they're also abandoned, and publish early or after they've ended.
fn Model.take_small_step(edit self, edit rng: random.Rng, is_steady: Bool) {
  machine = machines[rng.below(machines.size)]
  running = @crew.jobs.filter(job => job.is_running)
  if running.is_empty() {
    @add_task("app", "cc")
    return @ask("own{@crew.jobs.size}", 100, worker: "1")
  }

  job = running[rng.below(running.size)]
  match rng.below(100) {
    0..=39 if not running.any(other => other.machine == machine) => @ask(machine, 100, worker: "1")
    40..=44 if not is_steady => @abandon(job, has_restarted: rng.below(2) == 0)
    45..=46 if not is_steady => {
      tries = @crew.jobs.filter(other => other.task == job.task)
      @publish(tries[rng.below(tries.size)])
    }
    47..=56 if running.size > 1 => @run_late_tasks()
    else => @work()
  }

  // Typical tasks stay short, and marks wear off.
  if @crew.jobs.all(other => not other.is_running) {
    for _ in 0..2 {
      @add_task("app", "cc")
      @ask("quick", 2, worker: "1")
      for _ in 0..2 { @work() }
    }

    for _ in 0..120 { @work() }
  }
}

test "whatever became of a straggler's other attempts, a machine that may back it up does" {
  set_time_limit(120s)
  var second_takeovers = 0, tenth_duplicates = 0
  for seed in 0..30 {
    var rng = random.new(seed), model = Model(budget: 1)
    for _ in 0..300 {
      model.take_small_step(edit rng, is_steady: seed % 15 == 0)
      model.survey()
      model.check_machines()
    }

    second_takeovers += model.started_beside.count((duplicate, original) => {
      model.took_over.has(duplicate) and model.took_over.has(original)
    })

    duplicates = model.duplicates()
    tenth_duplicates += model.tasks.count(
      task => duplicates.count(job => job.task == task.name) == 10
    )
  }

  // The runs would show little if a duplicate seldom took over from another, or was a task's last.
  expect second_takeovers >= 20 and tenth_duplicates >= 2
}
