// Who gets a task's tries, when some machines can't finish anything.
import random
import ./crew { Crew }
import ./farm { Farm, farm_with }

test "a broken machine doesn't use up a task's tries while a good one is busy" {
  var farm = farm_with(["long", "x"])
  expect farm.send("NEXT w1 good") == "RUN a1 app long"
  for _ in 0..10 {
    if farm.send("NEXT w2 broken").starts_with("RUN") {
      expect farm.send("FAIL a{farm.attempts_started}") == "OK"
    }

    for _ in 0..2 {
      farm.wait(15)
      expect farm.send("PROGRESS a1 0") == "CONTINUE"
    }
  }

  expect farm.send("PUBLISH a1 out") == "PUBLISHED"
  expect farm.send("STATUS app x") == "OK waiting"
  expect farm.send("NEXT w1 good").ends_with(" app x")
}

// Task x has failed four times on m1, while m2 keeps working on another.
fn farm_with_one_try_left() -> Farm {
  var farm = farm_with(["long", "x"])
  expect farm.send("NEXT w2 m2") == "RUN a1 app long"
  for n in 2..=5 {
    expect farm.send("NEXT w1 m1") == "RUN a{n} app x"
    expect farm.send("FAIL a{n}") == "OK"
    for _ in 0..2 {
      farm.wait(15)
      expect farm.send("PROGRESS a1 0") == "CONTINUE"
    }
  }

  farm
}

test "a machine that's refused a last try still gets other tasks" {
  var farm = farm_with_one_try_left()
  expect farm.send("NEXT w1 m1") == "WAIT"
  expect farm.send("TASK app y cc") == "OK"
  expect farm.send("NEXT w1 m1") == "RUN a6 app y"
}

test "a last try isn't kept for a machine that has gone silent" {
  var farm = farm_with_one_try_left()
  expect farm.send("PUBLISH a1 out") == "PUBLISHED"
  farm.wait(29)
  expect farm.send("NEXT w1 m1") == "WAIT"
  farm.wait(1)
  expect farm.send("NEXT w1 m1") == "RUN a6 app x"
}

test "a last try that's kept for a stuck machine doesn't keep that one's task from a duplicate" {
  var crew = Crew()
  original = crew.start("hung", "slug", seconds: 100_000)
  expect crew.farm.send("TASK app bad cc") == "OK"
  for _ in 0..4 {
    crew.give_up(crew.take_on("bad", "ant", seconds: 2))
    crew.work(30)
  }

  crew.work(90)
  duplicate = crew.take_on("hung", "ant", seconds: 2)
  expect crew.publish(duplicate) == "PUBLISHED"
  expect crew.publish(original) == "STOP beaten"
  expect crew.ask("slug") == "bad"
}

test "a machine that may have a last try gets that, and not a duplicate" {
  var crew = Crew()
  _ = crew.start("hung", "slug", seconds: 100_000)
  expect crew.farm.send("TASK app bad cc") == "OK"
  for n in 0..4 { crew.give_up(crew.take_on("bad", "m{n}", seconds: 2)) }

  crew.work(2)
  expect crew.ask("ant") == "bad"
  expect crew.ask("bee") == "hung"
}

// A task whose name starts with "bad" fails wherever it runs, and so does any on a broken machine.
fn work_if_idle(edit crew: Crew, machine: Str, seconds: Int) {
  if crew.jobs.any(job => job.is_running and job.machine == machine) { return }
  task = crew.ask(machine, seconds)
  if task != "WAIT" and (task.starts_with("bad") or machine.starts_with("broken")) {
    crew.give_up("a{crew.farm.attempts_started}")
  }
}

test "a build with broken machines gives up just the tasks that fail everywhere" {
  set_time_limit(120s)
  (good_count, broken_count) = (each(1, 3), each(0..=4))
  var rng = random.new(each(0..3)), crew = Crew { farm: farm_with([]) }
  var machines =
    List.filled_by(good_count, n => "good{n}") + List.filled_by(broken_count, n => "broken{n}")
  names = List.filled_by(8, n => if rng.below(4) == 0 { "bad{n}" } else { "sound{n}" })
  for name in names { expect crew.farm.send("TASK app {name} cc") == "OK" }

  while crew.farm.send("REPORT app").starts_with("OK running") {
    expect crew.second < 3_000
    rng.shuffle(edit machines)
    for machine in machines {
      work_if_idle(edit crew, machine, seconds: 1 + rng.below(200))
    }

    crew.work(1)
    for job in crew.finished_jobs() { _ = crew.publish(job.id) }
  }

  for name in names {
    status = crew.farm.send("STATUS app {name}")
    if name.starts_with("bad") {
      expect status == "OK failed" and crew.jobs.count(job => job.task == name) == 5
    } else {
      expect status.starts_with("OK published out good")
    }
  }
}
