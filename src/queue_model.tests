// Random farms on which hundreds of tasks fail, checked against a plain model of which task a
// machine gets and which workers are there for a new one. It's written from NOTES.md.
import random
import ./crew { Crew, stuck }
import ./health { Health }
import ./names { Name }

data Failure { machine: Text, at: Int }
data Queued { name: Text, failures: List<Failure> = [], round_start: Size = 0 }

fn Queued.tries_left(self) -> Int { 5 - (@failures.size - @round_start) }

fn Queued.has_failed_on(self, machine: Text, start: Size) -> Bool {
  @failures[start..].any(failure => failure.machine == machine)
}

// Each machine has one worker, which ends its attempts at once. Machine slow is stuck on task t.
data Model {
  crew: Crew,
  tasks: List<Queued> = [],  // Those that have no output.
  added: Int = 0,
  called_at: Map<Text, Int> = Map(),
  at_limit: Set<Text> = Set(),  // The machines whose latest NEXT met the limit of 100.
  passed_many: Int = 0,         // How many replies looked past over 100 last tries,
  limited: Int = 0,             // and how many met the limit.
}

const machines: List<Text> = ["m", "m0", "m1", "m10"]

fn Model.new(has_stuck_machine: Bool) -> Model {
  var crew = Crew()
  if has_stuck_machine { _ = crew.start("t", "slow", seconds: stuck) }
  crew.work(30)
  Model { crew }
}

fn Model.has_stuck_machine(self) -> Bool { @crew.jobs.any(job => job.is_running) }

fn Model.live_machines(self) -> List<Text> {
  @called_at.filter_map((machine, at) => if @crew.second - at < 30 { machine } else { none })
}

fn Model.may_take(self, task: Queued, machine: Text) -> Bool {
  if task.failures.any(failure => failure.machine == machine and @crew.second - failure.at < 30) {
    return false
  }

  task.tries_left() > 1 or [0, task.round_start].all(start => {
    not task.has_failed_on(machine, start)
      or (not @has_stuck_machine()
        and @live_machines().all(other => task.has_failed_on(other, start)))
  })
}

// The task that the machine should get, or "WAIT", or "limit" if that's why it has to wait.
fn Model.task_for(edit self, machine: Text) -> Text {
  var just_failed = 0, kept = 0
  for task in @tasks {
    if task.tries_left() == 0 { continue }
    if @may_take(task, machine) { return task.name }
    if task.tries_left() == 1 { kept += 1 } else { just_failed += 1 }
    if kept == 101 and task.tries_left() == 1 { @passed_many += 1 }
    if just_failed == 100 { return "limit" }
  }

  "WAIT"
}

// The machine's worker asks for work, and publishes or fails it. Returns whether it got any.
fn Model.ask(edit self, machine: Text, succeeds_at_it: Bool) -> Bool {
  name = @task_for(machine)
  request = "NEXT {machine} {machine}"
  _ = @at_limit.swap_remove(machine)
  if name == "limit" {
    @at_limit.add(machine)
    @limited += 1
  }

  // If it were healthy, a machine with no task would get a duplicate, unless others are due a task.
  if name is "WAIT" | "limit" {
    var trial = copy @crew.farm
    trial.state.health = Health.new()
    is_due = @has_stuck_machine() and @tasks.all(task => task.tries_left() <= 1)
    expect trial.send(request).ends_with(if is_due { " app t" } else { "WAIT" })
  }

  @crew.farm.state.health.note_trouble(Name(machine), @crew.farm.now)
  reply = @crew.farm.send(request)
  @called_at[machine] = @crew.second
  at = @tasks.find_where(task => task.name == name) else {
    expect reply == "WAIT"
    return false
  }

  id = "a{@crew.farm.attempts_started}"
  expect reply == "RUN {id} app {name}"
  if succeeds_at_it {
    expect @crew.farm.send("PUBLISH {id} out") == "PUBLISHED"
    _ = @tasks.remove(at)
  } else {
    expect @crew.farm.send("FAIL {id}") == "OK"
    @tasks[at].failures.push(Failure { machine, at: @crew.second })
  }

  true
}

fn Model.add_task(edit self) {
  @added += 1
  expect @crew.farm.send("TASK app u{@added} cc") == "OK"
  @tasks.push(Queued { name: "u{@added}" })
}

fn Model.retry_given_up(edit self) {
  for edit task in @tasks {
    if task.tries_left() > 0 or task.failures.size > 15 { continue }
    expect @crew.farm.send("RETRY app {task.name}") == "OK"
    task.round_start = task.failures.size
  }
}

fn Model.take_step(edit self, edit rng: random.Rng) {
  machine = machines[rng.below(machines.size)]
  match rng.below(10) {
    0 if @tasks.size < 200 => for _ in 0..rng.below(150) { @add_task() }
    1 => @retry_given_up()
    2..=3 => @crew.work(rng.below(35))
    4 => _ = @ask(machine, succeeds_at_it: true)
    else => for _ in 0..rng.below(300) {
      if not @ask(machine, succeeds_at_it: false) { break }
    }
  }

  // A duplicate gives way by this count.
  expect @crew.farm.state.roster.idle_count()
    == @live_machines().count(live => not @at_limit.has(live))
}

test "a machine gets the first task that it may take, whatever is kept from it" {
  set_time_limit(120s)
  has_stuck_machine = each(true, false)
  var passed_many = 0, limited = 0
  for seed in 0..5 {
    var rng = random.new(seed), model = Model(has_stuck_machine)
    for _ in 0..100 { model.take_step(edit rng) }

    passed_many += model.passed_many
    limited += model.limited
  }

  // The runs would show little if few last tries were kept, or a machine seldom met its limit.
  expect passed_many >= 100 and limited >= 10
}
