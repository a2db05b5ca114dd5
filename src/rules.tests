// Random farms, watched by an observer who sees only the requests and replies. It's written from
// the rules in NOTES.md, and calls none of the referee's code.
import random
import ./farm { Farm, farm_with }

data Seen {
  task: Text,
  worker: Int,
  is_duplicate: Bool,
  is_running: Bool = true,
  has_published: Bool = false,
  started: Int,
  heard: Int,
  percent: Int = 0,
}

data Observer {
  farm: Farm,
  budget: Int,
  second: Int = 0,
  tasks: List<Text> = [],
  attempts: List<Seen> = [],  // Attempt a1 is the first.
  outputs: Map<Text, Text> = Map(),
}

const worker_count = 8

fn machine_of(worker: Int) -> Int { worker % 6 }

fn Observer.add_task(edit self) {
  name = "t{@tasks.size}"
  expect @farm.send("TASK app {name} cc") == "OK"
  @tasks.push(name)
}

fn Observer.ask(edit self, worker: Int) {
  for edit seen in @attempts {
    if seen.worker == worker { seen.is_running = false }
  }

  reply = @farm.send("NEXT w{worker} m{machine_of(worker)}")
  is_any_unstarted = @tasks.any(task => not @attempts.any(seen => seen.task == task))
  if reply == "WAIT" {
    expect not is_any_unstarted
    return
  }

  task = reply.strip_prefix("RUN a{@attempts.size + 1} app ") else panic("it replied {reply}")
  expect not @outputs.has(task)
  beside = @attempts.filter(seen => seen.task == task and seen.is_running)
  is_duplicate = not beside.is_empty()
  if is_duplicate {
    expect not is_any_unstarted
    expect beside.all(seen => machine_of(seen.worker) != machine_of(worker))
    expect @attempts.count(seen => seen.is_running and seen.is_duplicate) < @budget
  }

  @attempts.push(Seen { task, worker, is_duplicate, started: @second, heard: @second })
}

fn Observer.report_progress(edit self, at: Size, gain: Int) {
  edit seen = @attempts[at]
  seen.percent = min(seen.percent + gain, 100)
  reply = @farm.send("PROGRESS a{at + 1} {seen.percent}")
  if @outputs.has(seen.task) and not seen.has_published {
    expect reply == "STOP beaten"
  } else if not seen.is_running {
    expect reply == "STOP ended"
  } else {
    expect reply == "CONTINUE" or (seen.is_duplicate and reply == "STOP needed")
  }

  if seen.is_running { seen.heard = @second }
  seen.is_running = reply == "CONTINUE"
}

fn Observer.publish(edit self, at: Size) {
  edit seen = @attempts[at]
  is_first = not @outputs.has(seen.task)
  if is_first {
    @outputs[seen.task] = "out{at} m{machine_of(seen.worker)}"
    seen.has_published = true
  }

  expect @farm.send("PUBLISH a{at + 1} out{at}")
    == if seen.has_published { "PUBLISHED" } else { "STOP beaten" }
  if is_first or seen.is_running { seen.heard = @second }
  seen.is_running = false
}

fn Observer.give_up(edit self, at: Size) {
  expect @farm.send("FAIL a{at + 1}") == "OK"
  edit seen = @attempts[at]
  if seen.is_running { seen.heard = @second }
  seen.is_running = false
}

fn Observer.wait(edit self, seconds: Int) {
  @farm.wait(seconds)
  @second += seconds
  for edit seen in @attempts {
    if @second - seen.heard >= 30 { seen.is_running = false }
  }
}

// A worker mostly does the next sensible thing, and the first two are ten times slower.
fn Observer.work(edit self, worker: Int) {
  at = @attempts.find_where(seen => seen.is_running and seen.worker == worker)
    else return @ask(worker)
  if @attempts[at].percent == 100 { return @publish(at) }
  @report_progress(at, if worker < 2 { 3 } else { 30 })
}

fn Observer.take_step(edit self, edit rng: random.Rng) {
  worker = rng.below(worker_count)
  match rng.below(100) {
    0..=3 => @add_task()
    4..=19 => @wait(1)
    20 => @wait(rng.below(30))
    21 => @ask(worker)
    22..=25 if not @attempts.is_empty() => {
      at = rng.below(@attempts.size)  // It may have ended long ago.
      match rng.below(3) {
        0 => @publish(at)
        1 => @give_up(at)
        else => @report_progress(at, 1)
      }
    }
    else => @work(worker)
  }
}

fn Observer.check_totals(edit self) {
  for task, output in @outputs {
    expect @farm.send("STATUS app {task}") == "OK published {output}"
  }

  ended = @attempts.filter(seen => not seen.is_running)
  useful = ended.filter(seen => seen.has_published).sum(seen => seen.heard - seen.started)
  wasted = ended.sum(seen => seen.heard - seen.started) - useful
  report = @farm.send("REPORT app")
  expect report.contains(" tasks={@tasks.size} published={@outputs.size} ")
  expect report.contains(" duplicates={@attempts.count(seen => seen.is_duplicate)} ")
  expect report.contains(" useful_ms={1_000 * useful} wasted_ms={1_000 * wasted} ")
}

test "random farms keep the rules" {
  set_time_limit(120s)
  var duplicates = 0, wins = 0
  for seed in 0..60 {
    var rng = random.new(seed)
    var observer = Observer { farm: farm_with([], budget: seed % 3), budget: seed % 3 }
    for _ in 0..6 { observer.add_task() }

    for _ in 0..12 {
      for _ in 0..50 { observer.take_step(edit rng) }

      observer.check_totals()
    }

    duplicates += observer.attempts.count(seen => seen.is_duplicate)
    wins += observer.attempts.count(seen => seen.is_duplicate and seen.has_published)
  }

  // The runs would show little if duplicates were rare, or always won or always lost.
  expect wins >= 30 and duplicates - wins >= 30
}
