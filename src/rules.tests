// Random farms, watched by an observer who sees only the requests and replies. It's written from
// the rules in NOTES.md, and calls none of the referee's code.
import random
import ./farm { Farm }

// Builds use the same names for their tasks.
data SeenTask { build: Text, name: Text }

data Seen {
  task: SeenTask,
  worker: Int,
  is_duplicate: Bool,
  has_taken_over: Bool = false,
  has_given_way: Bool = false,
  is_running: Bool = true,
  has_published: Bool = false,
  is_dropped: Bool = false,
  started: Int,
  heard: Int,
  percent: Int = 0,
}

data Observer {
  farm: Farm = Farm {},
  budgets: Map<Text, Int> = Map(),
  second: Int = 0,
  tasks: List<SeenTask> = [],
  attempts: List<Seen> = [],  // Attempt a1 is the first.
  outputs: Map<SeenTask, Text> = Map(),
  called_at: Map<Int, Int> = Map(),  // When each worker was last heard from.
  gave_way: Int = 0,                 // How many reports ended a duplicate for an unstarted task,
  spared: Int = 0,                   // and how many didn't, because enough workers were idle.
}

const worker_count = 8

fn machine_of(worker: Int) -> Int { worker % 6 }

fn Observer.unstarted_count(self) -> Int {
  @tasks.count(task => not @attempts.any(seen => seen.task == task and not seen.is_dropped))
}

fn Observer.idle_count(self) -> Int {
  @called_at.count((worker, at) => {
    @second - at < 30 and not @attempts.any(seen => seen.is_running and seen.worker == worker)
  })
}

fn Observer.attempts_of(self, build: Str) -> List<Seen> {
  @attempts.filter(seen => seen.task.build == build and not seen.is_dropped)
}

fn Observer.open_build(edit self, build: Str, budget: Int) {
  expect @farm.send("BUILD {build} {budget}") == "OK"
  @budgets[build] = budget
}

// Drops a build, and opens another of the same name.
fn Observer.replace_build(edit self, build: Str, budget: Int) {
  expect @farm.send("DROP {build}") == "OK"
  @tasks.retain(task => task.build != build)
  @outputs.retain((task, _) => task.build != build)
  for edit seen in @attempts {
    if seen.task.build == build {
      if seen.is_running { @called_at.swap_remove(seen.worker) }  // It doesn't know to stop yet.
      seen.is_dropped = true
      seen.is_running = false
    }
  }

  @open_build(build, budget)
}

fn Observer.add_task(edit self, build: Str) {
  number = @tasks.count(task => task.build == build)
  kind = if number % 4 == 3 and @budgets.size > 1 { "link" } else { "cc" }
  expect @farm.send("TASK {build} t{number} {kind}") == "OK"
  @tasks.push(SeenTask { build, name: "t{number}" })
}

// Ends a running attempt that has failed or been lost. A duplicate that's beside it takes over.
fn Observer.abandon(edit self, at: Size) {
  @attempts[at].is_running = false
  task = copy @attempts[at].task
  for edit later in @attempts[at..] {
    if later.is_running and later.task == task and not @outputs.has(task) {
      later.has_taken_over = true
    }
  }
}

fn Observer.ask(edit self, worker: Int) {
  if @attempts.find_where(seen => seen.is_running and seen.worker == worker) is some(at) {
    @abandon(at)
  }

  reply = @farm.send("NEXT w{worker} m{machine_of(worker)}")
  @called_at[worker] = @second
  is_any_unstarted = @unstarted_count() > 0
  if reply == "WAIT" {
    expect not is_any_unstarted
    return
  }

  ["RUN", id, build, name] = reply.words().list()[..] else panic("it replied {reply}")
  task = SeenTask { build, name }
  expect id == "a{@attempts.size + 1}" and @tasks.has(task)
  expect not @outputs.has(task)
  beside = @attempts.filter(seen => seen.task == task and seen.is_running)
  is_duplicate = not beside.is_empty()
  if is_duplicate {
    expect not is_any_unstarted
    expect beside.size == 1
    earlier = @attempts_of(build).filter(seen => seen.task == task)
    expect earlier.all(seen => seen.has_given_way or machine_of(seen.worker) != machine_of(worker))
    budget = @budgets.get(build) else panic("the task's build is open")
    duplicates = @attempts_of(build).filter(seen => seen.is_running and seen.is_duplicate)
    expect duplicates.count(seen => not seen.has_taken_over) < budget
  }

  @attempts.push(Seen { task, worker, is_duplicate, started: @second, heard: @second })
}

fn Observer.report_progress(edit self, at: Size, gain: Int) {
  @called_at[@attempts[at].worker] = @second
  (unstarted, idle) = (@unstarted_count(), @idle_count())
  is_backup = @attempts[..at].any(other => other.is_running and other.task == @attempts[at].task)
  edit seen = @attempts[at]
  seen.percent = min(seen.percent + gain, 100)
  reply = @farm.send("PROGRESS a{at + 1} {seen.percent}")
  if @outputs.has(seen.task) and not seen.has_published {
    expect reply == "STOP beaten"
  } else if not seen.is_running {
    expect reply == "STOP ended"
  } else if is_backup and unstarted > idle {
    expect reply == "STOP needed"
    seen.has_given_way = true
    @gave_way += 1
  } else {
    expect reply == "CONTINUE"
    if is_backup and unstarted > 0 { @spared += 1 }
  }

  if seen.is_running { seen.heard = @second }
  seen.is_running = reply == "CONTINUE"
}

fn Observer.publish(edit self, at: Size) {
  edit seen = @attempts[at]
  @called_at[seen.worker] = @second
  is_first = not @outputs.has(seen.task)
  if is_first {
    @outputs[seen.task] = "out{at} m{machine_of(seen.worker)}"
    seen.has_published = true
  }

  expect @farm.send("PUBLISH a{at + 1} out{at}")
    == if seen.has_published { "PUBLISHED" } else { "STOP beaten" }
  if is_first or seen.is_running { seen.heard = @second }
  seen.is_running = false
}

fn Observer.give_up(edit self, at: Size) {
  expect @farm.send("FAIL a{at + 1}") == "OK"
  @called_at[@attempts[at].worker] = @second
  if not @attempts[at].is_running { return }
  @attempts[at].heard = @second
  @abandon(at)
}

fn Observer.wait(edit self, seconds: Int) {
  @farm.wait(seconds)
  @second += seconds
  for at in 0..@attempts.size {
    if @attempts[at].is_running and @second - @attempts[at].heard >= 30 { @abandon(at) }
  }
}

// A worker mostly does the next sensible thing, and the first two are ten times slower.
fn Observer.work(edit self, worker: Int) {
  at = @attempts.find_where(seen => seen.is_running and seen.worker == worker)
    else return @ask(worker)
  if @attempts[at].percent == 100 { return @publish(at) }
  @report_progress(at, if worker < 2 { 3 } else { 30 })
}

fn Observer.take_step(edit self, edit rng: random.Rng) {
  worker = rng.below(worker_count)
  build = copy @budgets.keys()[rng.below(@budgets.size)]
  match rng.below(100) {
    0..=3 => @add_task(build)
    4..=19 => @wait(1)
    20 => @wait(rng.below(30))
    21 => @ask(worker)
    22..=25 if not @attempts.is_empty() => {
      at = rng.below(@attempts.size)  // It may have ended long ago.
      if @attempts[at].is_dropped { return @check_unknown("a{at + 1}") }
      match rng.below(3) {
        0 => @publish(at)
        1 => @give_up(at)
        else => @report_progress(at, 1)
      }
    }
    26 if @budgets.size > 1 and rng.below(3) == 0 => @replace_build(build, budget: rng.below(3))
    27 if @budgets.size > 1 => for _ in 0..rng.below(worker_count) { @add_task(build) }
    else => @work(worker)
  }
}

fn Observer.check_unknown(edit self, id: Str) {
  for request in ["PUBLISH {id} stale", "PROGRESS {id} 50", "FAIL {id}"] {
    expect @farm.send(request) == "STOP unknown"
  }
}

fn Observer.check_outputs(edit self) {
  for task, output in @outputs {
    expect @farm.send("STATUS {task.build} {task.name}") == "OK published {output}"
  }
}

fn total_ms(attempts: [Seen]) -> Int { attempts.sum(seen => 1_000 * (seen.heard - seen.started)) }

fn Observer.check_report(edit self, build: Str) {
  attempts = @attempts_of(build)
  winners = attempts.filter(seen => seen.has_published)
  losers = attempts.filter(seen => not seen.is_running and not seen.has_published)
  report = @farm.send("REPORT {build}")
  for figure in [
    "tasks={@tasks.count(task => task.build == build)}",
    "published={winners.size}",
    "duplicates={attempts.count(seen => seen.is_duplicate)}",
    "duplicates_won={winners.count(seen => seen.is_duplicate)}",
    "useful_ms={total_ms(winners)}",
    "wasted_ms={total_ms(losers)}",
    "wasted_by_duplicates_ms={total_ms(losers.filter(seen => seen.is_duplicate))}",
  ] {
    expect report.words().has(figure)
  }
}

// With several builds there are also two kinds, bursts of tasks, and builds that are dropped.
fn watch_farm(seed: Int, builds: [Str]) -> Observer {
  var rng = random.new(seed), observer = Observer {}
  for i, build in builds { observer.open_build(build, budget: (seed + i) % 3) }

  for i in 0..6 { observer.add_task(builds[i % builds.size]) }

  for _ in 0..12 {
    for _ in 0..50 { observer.take_step(edit rng) }

    observer.check_outputs()
    for build in builds { observer.check_report(build) }
  }

  observer
}

test "random farms keep the rules" {
  set_time_limit(120s)
  farms = List.filled_by(60, seed => watch_farm(seed, ["app"]))
  duplicates = farms.flat_map(farm => farm.attempts.filter(seen => seen.is_duplicate))
  wins = duplicates.count(seen => seen.has_published)

  // The runs would show little if duplicates were rare, or always won or always lost.
  expect wins >= 30 and duplicates.size - wins >= 30
}

test "random farms keep the rules while builds come and go" {
  set_time_limit(120s)
  farms = List.filled_by(100, seed => watch_farm(seed, ["ap", "app", "lib"]))

  // The runs would show little if duplicates seldom met a task that hadn't started.
  expect farms.sum(farm => farm.gave_way) >= 30 and farms.sum(farm => farm.spared) >= 30
}
