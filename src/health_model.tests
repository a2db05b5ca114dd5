// Random farms, whose machines are judged by a plain model of the rule for health. It's written
// from README.md, and sees only the requests and replies.
import random
import ./crew { Crew, Job }

const machines: List<Text> = ["m0", "m1", "m2", "m3", "m4", "m5"]

// Each divides 100, so a job's reports give its finishing time exactly.
const task_seconds: List<Int> = [1, 2, 2, 2, 2, 2, 2, 2, 5, 10, 20, 50]

data Model {
  crew: Crew,
  run_times: List<Int>,
  published: Set<Text>,
  started_beside: Map<Text, Text> = Map(),  // The id of each duplicate's original.
  marked_at: Map<Text, Int> = Map(),        // When a machine was last beaten, failed or was lost.
  granted: Int = 0,                         // How many checks expected a duplicate,
  refused: Int = 0,                         // and how many expected none, for health alone.
}

fn Model.new() -> Model {
  crew = Crew(budget: 10_000)
  Model {
    run_times: crew.jobs.map(job => job.seconds),
    published: Set.of(crew.jobs.map(job => job.task)),
    crew,
  }
}

// ## The rule

fn Model.stragglers(self) -> List<Job> {
  latest = @run_times.last_items(15).sorted()
  typical = latest[(latest.size - 1) / 2]
  @crew.jobs.filter(job => {
    job.is_running
      and not @published.has(job.task)
      and @crew.second > job.started
      and 4 * (@crew.second - job.started) >= typical
      and 2 * (job.started + job.seconds - @crew.second) > 3 * typical
  })
}

fn Model.is_healthy(self, machine: Text) -> Bool {
  is_marked = @marked_at.get(machine) is some(at) and @crew.second - at < 120
  not is_marked and not @stragglers().any(job => job.machine == machine)
}

fn Model.has_straggler_for(self, machine: Text) -> Bool {
  @stragglers().any(straggler => {
    tries = @crew.jobs.filter(job => job.task == straggler.task)
    duplicates = tries.filter(job => @started_beside.has(job.id))
    duplicates.size < 3
      and not duplicates.any(job => job.is_running)
      and not tries.any(job => job.machine == machine)
  })
}

// A new worker on each machine gets a duplicate just if there's one for it and it's healthy.
fn Model.check_machines(edit self) {
  @crew.farm.wait(0)
  for machine in machines {
    is_offered = @has_straggler_for(machine)
    is_due = is_offered and @is_healthy(machine)
    var trial = copy @crew.farm
    expect trial.send("NEXT newcomer {machine}").starts_with("RUN") == is_due
    if is_due { @granted += 1 } else if is_offered { @refused += 1 }
  }
}

// ## What workers do

fn Model.ask(edit self, machine: Str, seconds: Int, worker: Str) {
  if @crew.ask(machine, seconds, worker) == "WAIT" { return }
  started = @crew.jobs[@crew.jobs.size - 1]
  beside = @crew.jobs.first_where(job => job.is_running and job.task == started.task)
  if beside is some(original) and original.id != started.id {
    @started_beside[started.id] = original.id
  }
}

fn Model.ask_as_newcomer(edit self, machine: Str, seconds: Int) {
  @ask(machine, seconds, worker: "new{@crew.jobs.size}")
}

fn Model.publish(edit self, job: Job) {
  if not @published.has(job.task) {
    @published.add(job.task)
    @run_times.push(@crew.second - job.started)
    for other in @crew.jobs {
      if other.is_running and @started_beside.get(job.id) == other.id {
        @marked_at[other.machine] = @crew.second
      }
    }
  }

  _ = @crew.publish(job.id)
}

// The job's worker says that it has failed, or restarts and so loses it.
fn Model.abandon(edit self, job: Job, has_restarted: Bool) {
  if job.is_running { @marked_at[job.machine] = @crew.second }
  if job.is_running and has_restarted {
    @ask(job.machine, 50, worker: job.worker.trim_prefix("{job.machine}-"))
  } else {
    @crew.give_up(job.id)
  }

  // Any retry is started at once, since no duplicate starts while a task is waiting.
  for machine in machines {
    if @crew.farm.send("STATUS app {job.task}") == "OK waiting" { @ask_as_newcomer(machine, 50) }
  }
}

fn Model.work(edit self) {
  @crew.work(1)
  for job in @crew.finished_jobs() { @publish(job) }
}

fn Model.take_step(edit self, edit rng: random.Rng) {
  machine = machines[rng.below(machines.size)]
  seconds = task_seconds[rng.below(task_seconds.size)]
  recent = @crew.jobs.last_items(4)
  job = copy recent[rng.below(recent.size)]  // It may have ended already.
  match rng.below(100) {
    0..=19 => {
      expect @crew.farm.send("TASK app t{@crew.jobs.size} cc") == "OK"
      @ask_as_newcomer(machine, seconds)
    }
    20..=27 => @ask_as_newcomer(machine, seconds)
    28..=29 => @abandon(job, has_restarted: rng.below(2) == 0)
    30..=32 => @publish(job)
    else => @work()
  }
}

test "a machine is refused a duplicate for just the three reasons, and for no longer" {
  set_time_limit(120s)
  var granted = 0, refused = 0
  for seed in 0..20 {
    var rng = random.new(seed), model = Model()
    for _ in 0..400 {
      model.take_step(edit rng)
      model.check_machines()
    }

    granted += model.granted
    refused += model.refused
  }

  // The runs would show little if machines were nearly always healthy, or nearly never.
  expect granted >= 5_000 and refused >= 5_000
}
