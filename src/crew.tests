// Workers that keep a steady pace and report each second, while the farm is patrolled and surveyed.
import ./farm { Farm, farm_with }

pub const stuck = 100_000  // An attempt that takes this many seconds keeps reporting 1%.

// An attempt as its worker sees it. It takes `seconds` in all.
pub data Job {
  id: Text,
  build: Text,
  task: Text,
  worker: Text,
  machine: Text,
  started: Int,
  seconds: Int,
  hangs_at: Int = 100,  // It never gets past this percentage.
  is_running: Bool = true,
  has_given_way: Bool = false,
}

pub data Crew { farm: Farm, second: Int = 0, jobs: List<Job> = [] }

// Its build has published three tasks in two seconds each.
pub fn Crew.new(budget: Int = 2) -> Crew {
  var crew = Crew { farm: farm_with([], budget) }
  ids = List.filled_by(3, n => crew.start("first{n}", "early{n}", seconds: 2))
  crew.work(2)
  for id in ids { expect crew.publish(id) == "PUBLISHED" }

  crew
}

// Machine good has published three tasks in a second each, and t is stuck on slow.
pub fn crew_with_straggler(budget: Int = 1) -> Crew {
  var crew = Crew { farm: farm_with([], budget) }
  for n in 0..3 {
    id = crew.start("first{n}", "good", seconds: 1)
    crew.work(1)
    expect crew.publish(id) == "PUBLISHED"
  }

  expect crew.start("t", "slow", stuck) == "a4"
  crew.work(1)
  crew
}

// A worker asks for work, and whatever it's given will take `seconds`. Returns the task, or WAIT.
pub fn Crew.ask(edit self, machine: Str, seconds: Int = 2, worker: Str = "1") -> Text {
  name = "{machine}-{worker}"
  for edit job in @jobs {
    if job.worker == name { job.is_running = false }
  }

  reply = @farm.send("NEXT {name} {machine}")
  ["RUN", id, build, task] = reply.words().list()[..] else return reply
  @jobs.push(Job { id, build, task, worker: name, machine, started: @second, seconds })
  task
}

// Adds a task and starts it on this machine. Returns the attempt's id.
pub fn Crew.start(edit self, task: Str, machine: Str, seconds: Int) -> Text {
  expect @farm.send("TASK app {task} cc") == "OK"
  @take_on(task, machine, seconds)
}

// A worker on this machine asks for work, and has to be given `task`. Returns the attempt's id.
pub fn Crew.take_on(edit self, task: Str, machine: Str, seconds: Int) -> Text {
  expect @ask(machine, seconds) == task
  @jobs[@jobs.size - 1].id
}

pub fn Crew.hang(edit self, id: Str, percent: Int) {
  for edit job in @jobs {
    if job.id == id { job.hangs_at = percent }
  }
}

pub fn Crew.publish(edit self, id: Str) -> Text { @send_last(id, "PUBLISH {id} out") }

pub fn Crew.fail_attempt(edit self, id: Str) { expect @send_last(id, "FAIL {id}") == "OK" }

pub fn Crew.fall_silent(edit self, id: Str) {
  for edit job in @jobs {
    if job.id == id { job.is_running = false }
  }
}

// Sends a request that ends this attempt, and returns the reply.
pub fn Crew.send_last(edit self, id: Str, request: Str) -> Text {
  @fall_silent(id)
  @farm.send(request)
}

// Lets time pass. Each running attempt reports every second, until it's told to stop.
pub fn Crew.work(edit self, seconds: Int) {
  for _ in 0..seconds {
    @second += 1
    @farm.now += 1s
    for edit job in @jobs {
      if not job.is_running { continue }
      percent = min((100 * (@second - job.started)).ceil_div(job.seconds), job.hangs_at)
      reply = @farm.send("PROGRESS {job.id} {percent}")
      job.is_running = reply == "CONTINUE"
      job.has_given_way = reply == "STOP needed"
    }

    @farm.wait(0)
  }
}

// The running attempts that have reached 100%.
pub fn Crew.finished_jobs(self) -> List<Job> {
  @jobs.filter(job => job.is_running and @second == job.started + job.seconds)
}

// ## Failing many tasks

// Opens build x, with tasks u0, u1 and so on.
pub fn Crew.add_other_build(edit self, count: Int) {
  expect @farm.send("BUILD x 0") == "OK"
  for n in 0..count { expect @farm.send("TASK x u{n} cc") == "OK" }
}

// The machine has a worker for each of those tasks, and they take them all before failing them.
pub fn Crew.fail_together(edit self, machine: Str, count: Int) {
  ids = List.filled_by(count, n => @take_briefly("{machine}-{n}", machine, "u{n}"))
  for id in ids { expect @farm.send("FAIL {id}") == "OK" }
}

// One worker takes and fails each of them in turn.
pub fn Crew.fail_in_turn(edit self, worker: Str, machine: Str, count: Int) {
  for n in 0..count {
    id = @take_briefly(worker, machine, "u{n}")
    expect @farm.send("FAIL {id}") == "OK"
  }
}

// The worker has to be given `task`, and won't report on it. Returns the attempt's id.
fn Crew.take_briefly(edit self, worker: Str, machine: Str, task: Str) -> Text {
  reply = @farm.send("NEXT {worker} {machine}")
  expect reply.starts_with("RUN ") and reply.ends_with(" {task}")
  "a{@farm.attempts_started}"
}
