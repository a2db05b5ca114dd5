import ./crew { Crew, stuck }
import ./farm { farm_with }

test "a long task that nothing beat leaves no mark on its machine, or on its duplicate's" {
  var crew = Crew()
  original = crew.start("big", "ant", seconds: 10)
  crew.work(2)
  duplicate = crew.take_on("big", "bee", seconds: 10)
  crew.work(8)
  expect crew.publish(original) == "PUBLISHED"
  expect crew.send_last(duplicate, "PROGRESS {duplicate} 80") == "STOP beaten"

  _ = crew.start("small", "slug", seconds: 100)
  crew.work(2)
  expect crew.ask(each("ant", "bee")) == "small"
}

test "a machine is healthy again once its attempt stops straggling" {
  var crew = Crew()
  _ = crew.start("big", "ant", seconds: 10)
  _ = crew.start("small", "slug", seconds: 100)
  crew.work(3)
  expect crew.ask("ant", worker: "2") == "WAIT"
  crew.work(6)
  expect crew.ask("ant", worker: "2") == "small"
}

// A duplicate on ant has just beaten slug, and the next task is stuck on snail.
fn crew_with_slug_beaten() -> Crew {
  var crew = Crew()
  original = crew.start("small", "slug", seconds: 100)
  crew.work(2)
  duplicate = crew.take_on("small", "ant", seconds: 2)
  crew.work(2)
  expect crew.publish(duplicate) == "PUBLISHED"
  expect crew.send_last(original, "PROGRESS {original} 4") == "STOP beaten"
  _ = crew.start("other", "snail", seconds: stuck)
  crew
}

test "a machine whose original was beaten gets no duplicates for two minutes" {
  var crew = crew_with_slug_beaten()
  crew.work(118)
  expect crew.ask("slug") == "WAIT"
  crew.work(4)
  expect crew.ask("slug") == "other"
}

test "a duplicate that straggles but wins marks the original's machine, and not its own" {
  var crew = Crew()
  original = crew.start("small", "slug", seconds: 100)
  crew.work(2)
  duplicate = crew.take_on("small", "bee", seconds: 10)
  crew.work(10)
  expect crew.publish(duplicate) == "PUBLISHED"
  expect crew.send_last(original, "PROGRESS {original} 12") == "STOP beaten"

  _ = crew.start("other", "snail", seconds: 100)
  crew.work(2)
  expect crew.ask("slug") == "WAIT"
  expect crew.ask("bee") == "other"
}

test "a machine whose duplicate failed gets no other" {
  var crew = Crew()
  _ = crew.start("small", "slug", seconds: 100)
  crew.work(2)
  duplicate = crew.take_on("small", "bee", seconds: 2)
  crew.fail_attempt(duplicate)

  _ = crew.start("other", "snail", seconds: 100)
  crew.work(2)
  expect crew.ask("bee") == "WAIT"
}

test "a machine whose original was beaten still gets new tasks" {
  var crew = crew_with_slug_beaten()
  crew.work(5)
  expect crew.farm.send("TASK app late cc") == "OK"
  expect crew.ask("slug") == "late"
}

test "a duplicate that returns and publishes marks its own original's machine, but not a retry's" {
  var crew = Crew()
  original = crew.start("small", "slug", seconds: 100)
  crew.work(2)
  duplicate = crew.take_on("small", "bee", seconds: 2)
  crew.fail_attempt(duplicate)
  is_retried = each(false, true)
  if is_retried {
    crew.fail_attempt(original)
    _ = crew.take_on("small", "ant", seconds: 100)
  }

  crew.work(2)
  expect crew.publish(duplicate) == "PUBLISHED"
  _ = crew.start("other", "snail", seconds: 100)
  crew.work(2)
  expect crew.ask("slug") == "WAIT"
  expect crew.ask("ant") == "other"
}

test "a duplicate that repeats its request to publish doesn't start the two minutes again" {
  var crew = Crew()
  _ = crew.start("small", "slug", seconds: 100)
  crew.work(2)
  duplicate = crew.take_on("small", "ant", seconds: 2)
  expect crew.publish(duplicate) == "PUBLISHED"
  crew.farm.wait(20)  // The original hasn't reported, so it hasn't been told to stop.
  expect crew.publish(duplicate) == "PUBLISHED"
  crew.work(1)

  _ = crew.start("other", "snail", seconds: stuck)
  crew.work(98)
  expect crew.ask("slug") == "WAIT"
  crew.work(1)
  expect crew.ask("slug") == "other"
}

test "a machine that's running a straggler stays unhealthy once that has its duplicate" {
  var crew = Crew(budget: 9)
  for n, seconds in [100, 50, 20] { _ = crew.start("t{n}", "m{n}", seconds) }

  crew.work(2)
  expect crew.ask("ant") == "t0"
  expect crew.ask("bee") == "t1"
  expect crew.ask("m0", worker: "2") == "WAIT"
  expect crew.ask("wasp") == "t2"
}

// Runs 100 tasks on six machines of four workers, and returns how many seconds that took. A task
// takes 3 seconds, or 9 if it's one of the ten long ones, and eight times that on machine m0.
fn time_mixed_build(budget: Int) -> Int {
  var crew = Crew { farm: farm_with([], budget) }
  for n in 0..100 {
    expect crew.farm.send("TASK app {if n % 10 == 6 { "long" } else { "short" }}{n} cc") == "OK"
  }

  while crew.farm.send("REPORT app").starts_with("OK running") {
    for n in 0..24 {
      machine = "m{(n + crew.second) % 6}"
      if crew.jobs.any(job => job.is_running and job.worker == "{machine}-{n / 6}") { continue }
      task = crew.ask(machine, if machine == "m0" { 24 } else { 3 }, worker: "{n / 6}")
      if task.starts_with("long") { crew.jobs[crew.jobs.size - 1].seconds *= 3 }
    }

    crew.work(1)
    for job in crew.finished_jobs() { _ = crew.publish(job.id) }
  }

  expect crew.farm.send("REPORT app").starts_with("OK done tasks=100 published=100 ")
  crew.second
}

test "duplicates speed up a build whose tasks aren't all the same size" {
  expect time_mixed_build(budget: 0) == 72  // The slow machine gets one of the long tasks.
  expect time_mixed_build(budget: 6) < 36
}
