// Random farms, watched by an observer who sees only the requests and replies. It's written from
// the rules in NOTES.md and README.md, and calls none of the referee's code.
import random
import ./allowance
import ./farm { Farm }
import ./names { Name }

// Builds use the same names for their tasks.
data SeenTask { build: Text, name: Text }

data Seen {
  task: SeenTask,
  worker: Int,
  is_duplicate: Bool,
  has_taken_over: Bool = false,
  has_given_way: Bool = false,
  is_running: Bool = true,
  has_published: Bool = false,
  is_dropped: Bool = false,
  started: Int,
  heard: Int,
  percent: Int = 0,
}

data Observer {
  farm: Farm = Farm {},
  budgets: Map<Text, Int> = Map(),
  second: Int = 0,
  tasks: List<SeenTask> = [],
  attempts: List<Seen> = [],  // Attempt a1 is the first.
  outputs: Map<SeenTask, Text> = Map(),
  needs: Map<SeenTask, List<SeenTask>> = Map(),
  try_limits: Map<SeenTask, Int> = Map(),  // For each task that has been retried.
  called_at: Map<Int, Int> = Map(),  // When each worker was last heard from.
  gave_way: Int = 0,  // How many reports ended a duplicate for an unstarted task,
  spared: Int = 0,  // and how many didn't, because enough workers were idle.
  revived: Int = 0,  // How many tasks have stopped being skipped for an output,
  revived_by_retry: Int = 0,  // and how many for a RETRY.
}

const worker_count = 8

fn machine_of(worker: Int) -> Int { worker % 6 }

fn Observer.attempts_at(self, task: SeenTask) -> List<Seen> {
  @attempts.filter(seen => seen.task == task and not seen.is_dropped)
}

fn Observer.needs_of(self, task: SeenTask) -> List<SeenTask> { @needs.get(task) else [] }

fn Observer.unmet_count(self, task: SeenTask) -> Int {
  @needs_of(task).count(need => not @outputs.has(need))
}

fn Observer.is_unstarted(self, task: SeenTask) -> Bool {
  not @attempts.any(seen => seen.task == task and not seen.is_dropped) and @unmet_count(task) == 0
}

fn Observer.unstarted_count(self) -> Int { @tasks.count(task => @is_unstarted(task)) }

fn Observer.try_count(self, task: SeenTask) -> Int {
  @attempts.count(seen => seen.task == task and not seen.is_dropped and not seen.is_duplicate)
}

fn Observer.is_given_up(self, task: SeenTask) -> Bool {
  not @outputs.has(task)
    and @try_count(task) == (@try_limits.get(task) else 5)
    and not @attempts.any(seen => seen.task == task and seen.is_running)
}

// A task's needs were added before it, so one pass finds them all.
fn Observer.skipped(self) -> Set<SeenTask> {
  var skipped = Set<SeenTask>()
  for task in @tasks {
    if @needs_of(task).any(need => skipped.has(need) or @is_given_up(need)) { skipped.add(task) }
  }

  skipped
}

fn Observer.idle_count(self) -> Int {
  @called_at.count((worker, at) => {
    @second - at < 30 and not @attempts.any(seen => seen.is_running and seen.worker == worker)
  })
}

fn Observer.attempts_of(self, build: Str) -> List<Seen> {
  @attempts.filter(seen => seen.task.build == build and not seen.is_dropped)
}

fn Observer.open_build(edit self, build: Str, budget: Int) {
  expect @farm.send("BUILD {build} {budget}") == "OK"
  @budgets[build] = budget
}

// Drops a build, and opens another of the same name.
fn Observer.replace_build(edit self, build: Str, budget: Int) {
  expect @farm.send("DROP {build}") == "OK"
  @tasks.retain(task => task.build != build)
  @outputs.retain((task, _) => task.build != build)
  @needs.retain((task, _) => task.build != build)
  @try_limits.retain((task, _) => task.build != build)
  for edit seen in @attempts {
    if seen.task.build == build {
      if seen.is_running { @called_at.swap_remove(seen.worker) }  // It doesn't know to stop yet.
      seen.is_dropped = true
      seen.is_running = false
    }
  }

  @open_build(build, budget)
}

fn Observer.add_task(edit self, build: Str, needs: [Text] = []) {
  number = @tasks.count(task => task.build == build)
  kind = if number % 4 == 3 and @budgets.size > 1 { "link" } else { "cc" }
  expect @farm.send("TASK {build} t{number} {kind} {needs.join(" ")}") == "OK"
  task = SeenTask { build, name: "t{number}" }
  @needs[task] = Set.of(needs).map(name => SeenTask { build, name })
  @tasks.push(task)
}

// Ends a running attempt that has failed or been lost. A duplicate that's beside it takes over.
fn Observer.abandon(edit self, at: Size) {
  @attempts[at].is_running = false
  task = copy @attempts[at].task
  for edit later in @attempts[at..] {
    if later.is_running and later.task == task and not @outputs.has(task) {
      later.has_taken_over = true
    }
  }
}

fn Observer.ask(edit self, worker: Int) {
  if @attempts.find_where(seen => seen.is_running and seen.worker == worker) is some(at) {
    @abandon(at)
  }

  reply = @farm.send("NEXT w{worker} m{machine_of(worker)}")
  @called_at[worker] = @second
  is_any_unstarted = @unstarted_count() > 0
  if reply == "WAIT" {
    expect not is_any_unstarted
    return
  }

  ["RUN", id, build, name] = reply.words().list()[..] else panic("it replied {reply}")
  task = SeenTask { build, name }
  expect id == "a{@attempts.size + 1}" and @tasks.has(task)
  expect not @outputs.has(task) and @unmet_count(task) == 0 and not @is_given_up(task)
  position = @tasks.find(task) else panic("it was added")
  expect not @tasks[..position].any(earlier => @is_unstarted(earlier))
  beside = @attempts.filter(seen => seen.task == task and seen.is_running)
  is_duplicate = not beside.is_empty()
  if is_duplicate {
    expect not is_any_unstarted
    expect beside.size == 1
    earlier = @attempts_of(build).filter(seen => seen.task == task)
    expect earlier.all(seen => seen.has_given_way or machine_of(seen.worker) != machine_of(worker))
    budget = @budgets.get(build) else panic("the task's build is open")
    duplicates = @attempts_of(build).filter(seen => seen.is_running and seen.is_duplicate)
    expect duplicates.count(seen => not seen.has_taken_over) < budget
  }

  @attempts.push(Seen { task, worker, is_duplicate, started: @second, heard: @second })
  expect @try_count(task) <= 20
}

fn Observer.report_progress(edit self, at: Size, gain: Int) {
  @called_at[@attempts[at].worker] = @second
  (unstarted, idle) = (@unstarted_count(), @idle_count())
  is_backup = @attempts[..at].any(other => other.is_running and other.task == @attempts[at].task)
  edit seen = @attempts[at]
  seen.percent = min(seen.percent + gain, 100)
  reply = @farm.send("PROGRESS a{at + 1} {seen.percent}")
  if @outputs.has(seen.task) and not seen.has_published {
    expect reply == "STOP beaten"
  } else if not seen.is_running {
    expect reply == "STOP ended"
  } else if is_backup and unstarted > idle {
    expect reply == "STOP needed"
    seen.has_given_way = true
    @gave_way += 1
  } else {
    expect reply == "CONTINUE"
    if is_backup and unstarted > 0 { @spared += 1 }
  }

  if seen.is_running { seen.heard = @second }
  seen.is_running = reply == "CONTINUE"
}

fn Observer.publish(edit self, at: Size) {
  skipped_before = @skipped().size
  edit seen = @attempts[at]
  @called_at[seen.worker] = @second
  is_first = not @outputs.has(seen.task)
  if is_first {
    @outputs[seen.task] = "out{at} m{machine_of(seen.worker)}"
    seen.has_published = true
  }

  expect @farm.send("PUBLISH a{at + 1} out{at}")
    == if seen.has_published { "PUBLISHED" } else { "STOP beaten" }
  if is_first or seen.is_running { seen.heard = @second }
  seen.is_running = false
  @revived += skipped_before - @skipped().size
}

fn Observer.fail_attempt(edit self, at: Size) {
  expect @farm.send("FAIL a{at + 1}") == "OK"
  @called_at[@attempts[at].worker] = @second
  if not @attempts[at].is_running { return }
  @attempts[at].heard = @second
  @abandon(at)
}

fn Observer.wait(edit self, seconds: Int) {
  @farm.wait(seconds)
  @second += seconds
  for at in 0..@attempts.size {
    if @attempts[at].is_running and @second - @attempts[at].heard >= 30 { @abandon(at) }
  }
}

// A worker mostly does the next sensible thing, and the first two are ten times slower.
fn Observer.work(edit self, worker: Int) {
  at = @attempts.find_where(seen => seen.is_running and seen.worker == worker)
    else return @ask(worker)
  if @attempts[at].percent == 100 { return @publish(at) }
  @report_progress(at, if worker < 2 { 3 } else { 30 })
}

fn Observer.take_step(edit self, edit rng: random.Rng) {
  worker = rng.below(worker_count)
  build = copy @budgets.keys()[rng.below(@budgets.size)]
  match rng.below(100) {
    0..=3 => @add_task(build)
    4..=19 => @wait(1)
    20 => @wait(rng.below(30))
    21 => @ask(worker)
    22..=25 if not @attempts.is_empty() => {
      at = rng.below(@attempts.size)  // It may have ended long ago.
      if @attempts[at].is_dropped { return @check_unknown("a{at + 1}") }
      match rng.below(3) {
        0 => @publish(at)
        1 => @fail_attempt(at)
        else => @report_progress(at, 1)
      }
    }
    26 if @budgets.size > 1 and rng.below(3) == 0 => @replace_build(build, budget: rng.below(3))
    27 if @budgets.size > 1 => for _ in 0..rng.below(worker_count) { @add_task(build) }
    else => @work(worker)
  }
}

fn Observer.check_unknown(edit self, id: Str) {
  for request in ["PUBLISH {id} stale", "PROGRESS {id} 50", "FAIL {id}"] {
    expect @farm.send(request) == "STOP unknown"
  }
}

// A restart would find the same total.
fn Observer.check_ledger(self) {
  var restarted = copy @farm.state
  allowance.recount(edit restarted)
  expect restarted.ledger.bytes() == @farm.state.ledger.bytes()
}

fn Observer.check_outputs(edit self) {
  for task, output in @outputs {
    expect @farm.send("STATUS {task.build} {task.name}") == "OK published {output}"
  }
}

fn Observer.check_stages(edit self) {
  skipped = @skipped()
  for task in @tasks {
    status = @farm.send("STATUS {task.build} {task.name}")
    if skipped.has(task) {
      expect status == "OK skipped"
    } else if @unmet_count(task) > 0 {
      expect status == "OK blocked {@unmet_count(task)}"
    } else if @is_given_up(task) {
      expect status == "OK failed"
    } else if not @outputs.has(task) {
      is_running = @attempts_at(task).any(seen => seen.is_running)
      expect if is_running { status.starts_with("OK running ") } else { status == "OK waiting" }
    }
  }
}

// A report rounds what each task saved, so just this is read from the referee's records. The model
// in dispatch_model.tests checks it.
fn Observer.saving_of(self, task: SeenTask) -> Duration {
  @farm.state.task((Name(task.build), Name(task.name))).publication?.time_saved else 0s
}

// The time from the build's last output to its latest late finish.
fn Observer.saving_of_build(self, build: Str) -> Duration {
  var late_finishes = Map<SeenTask, Duration>(), last_output = 0s
  for task in @tasks {
    if task.build != build { continue }
    attempts = @attempts_at(task)
    winner = attempts.first_where(seen => seen.has_published) else continue
    latest_need = @needs_of(task).map(need => late_finishes[need]).max() else 0s
    held_up = max(latest_need - 1s * attempts[0].started, 0s)
    late_finishes[task] = 1s * winner.heard + @saving_of(task) + held_up
    last_output = max(last_output, 1s * winner.heard)
  }

  (late_finishes.values().max() else 0s) - last_output
}

fn total_ms(attempts: [Seen]) -> Int { attempts.sum(seen => 1_000 * (seen.heard - seen.started)) }

fn Observer.check_report(edit self, build: Str) {
  attempts = @attempts_of(build)
  winners = attempts.filter(seen => seen.has_published)
  losers = attempts.filter(seen => not seen.is_running and not seen.has_published)
  tasks = @tasks.count(task => task.build == build)
  failed = @tasks.count(task => task.build == build and @is_given_up(task))
  skipped = @skipped().count(task => task.build == build)
  is_over = winners.size + failed + skipped == tasks and not attempts.any(seen => seen.is_running)
  report = @farm.send("REPORT {build}")
  for figure in [
    if not is_over { "running" } else if failed > 0 { "failed" } else { "done" },
    "tasks={tasks}",
    "published={winners.size}",
    "failed={failed}",
    "skipped={skipped}",
    "duplicates={attempts.count(seen => seen.is_duplicate)}",
    "duplicates_won={winners.count(seen => seen.is_duplicate)}",
    "saved_ms={@saving_of_build(build).ms()}",
    "useful_ms={total_ms(winners)}",
    "wasted_ms={total_ms(losers)}",
    "wasted_by_duplicates_ms={total_ms(losers.filter(seen => seen.is_duplicate))}",
  ] {
    expect report.words().has(figure)
  }
}

// With several builds there are also two kinds, bursts of tasks, and builds that are dropped.
fn watch_farm(seed: Int, builds: [Str]) -> Observer {
  var rng = random.new(seed), observer = Observer {}
  for i, build in builds { observer.open_build(build, budget: (seed + i) % 3) }

  for i in 0..6 { observer.add_task(builds[i % builds.size]) }

  for _ in 0..12 {
    for _ in 0..50 { observer.take_step(edit rng) }

    observer.check_outputs()
    observer.check_ledger()
    for build in builds { observer.check_report(build) }
  }

  observer
}

test "random farms keep the rules" {
  set_time_limit(120s)
  farms = List.filled_by(60, seed => watch_farm(seed, ["app"]))
  duplicates = farms.flat_map(farm => farm.attempts.filter(seen => seen.is_duplicate))
  wins = duplicates.count(seen => seen.has_published)

  // The runs would show little if duplicates were rare, or always won or always lost.
  expect wins >= 30 and duplicates.size - wins >= 30
}

test "random farms keep the rules while builds come and go" {
  set_time_limit(120s)
  farms = List.filled_by(100, seed => watch_farm(seed, ["ap", "app", "lib"]))

  // The runs would show little if duplicates seldom met a task that hadn't started.
  expect farms.sum(farm => farm.gave_way) >= 30 and farms.sum(farm => farm.spared) >= 30
}

// ## Needs

// It needs up to three of its build's latest tasks, and may name one twice.
fn Observer.add_dependent(edit self, edit rng: random.Rng, build: Str) {
  names = @tasks.filter(task => task.build == build).last_items(6).map(task => task.name)
  count = if names.is_empty() { 0 } else { rng.below(4) }
  @add_task(build, List.filled_by(count, _ => names[rng.below(names.size)]))
}

// Here most tasks have needs. Three nearly always fail, but an ended attempt may publish them.
fn Observer.take_step_with_needs(edit self, edit rng: random.Rng) {
  broken = @attempts.find_where(seen => seen.is_running and seen.task.name is "t2" | "t7" | "t15")
  if broken is some(at) and rng.below(4) > 0 { return @fail_attempt(at) }
  if rng.below(12) > 0 { return @take_step(edit rng) }
  @add_dependent(edit rng, copy @budgets.keys()[rng.below(@budgets.size)])
}

test "random farms whose tasks have needs keep the rules" {
  set_time_limit(120s)
  var revived = 0, brought_forward = 0
  for seed in 0..100 {
    var rng = random.new(seed), observer = Observer {}
    builds = ["app", "ap"][..1 + seed % 2]
    for build in builds { observer.open_build(build, budget: 2) }

    for _ in 0..100 {
      for _ in 0..6 { observer.take_step_with_needs(edit rng) }

      observer.check_stages()
      for build in builds { observer.check_report(build) }
    }

    observer.check_outputs()
    observer.check_ledger()
    revived += observer.revived
    without_needs = Observer { ..copy observer, needs: Map() }
    brought_forward += builds.count(
      build => observer.saving_of_build(build) > without_needs.saving_of_build(build)
    )
  }

  // The runs would show little if tasks were seldom skipped and revived, or a saving never passed
  // on.
  expect revived >= 200 and brought_forward >= 8
}

// ## RETRY

// Returns the reply.
fn Observer.retry(edit self, task: SeenTask) -> Text {
  skipped_before = @skipped().size
  reply = @farm.send("RETRY {task.build} {task.name}")
  if @outputs.has(task) {
    expect reply == "ERR published"
  } else if @unmet_count(task) > 0 {
    expect reply == "ERR blocked"
  } else if @try_count(task) + 5 > 20 {
    expect reply == "ERR full"
  } else {
    expect reply == "OK"
    @try_limits[task] = @try_count(task) + 5
  }

  @revived_by_retry += skipped_before - @skipped().size
  reply
}

// Any task may be retried, but it's mostly one that's given up, if there is one.
fn Observer.retry_any(edit self, edit rng: random.Rng) -> Text {
  given_up = @tasks.filter(task => @is_given_up(task))
  choices = if given_up.is_empty() or rng.below(3) == 0 { copy @tasks } else { given_up }
  @retry(choices[rng.below(choices.size)])
}

test "random farms whose tasks are retried keep the rules" {
  set_time_limit(120s)
  var replies = Map<Text, Int>(), revived = 0
  for seed in 0..30 {
    var rng = random.new(seed), observer = Observer {}
    builds = ["app", "ap"][..1 + seed % 2]
    for build in builds { observer.open_build(build, budget: 2) }

    for _ in 0..150 {
      for _ in 0..6 { observer.take_step_with_needs(edit rng) }

      // The machines that failed have to wait before they can try again.
      if rng.below(10) == 0 { observer.wait(30) }
      if rng.below(4) == 0 and not observer.tasks.is_empty() {
        replies.increment(observer.retry_any(edit rng))
      }

      observer.check_stages()
      for build in builds { observer.check_report(build) }
    }

    observer.check_outputs()
    observer.check_ledger()
    revived += observer.revived_by_retry
  }

  // The runs would show little if any reply was rare, or a RETRY seldom revived a skipped task.
  expect replies.size == 4 and replies.all((_, count) => count >= 50) and revived >= 400
}
