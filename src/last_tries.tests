// Who gets a task's last try, and what a machine gets instead when last tries are kept from it.
import random
import ./crew { Crew, crew_with_straggler, stuck }
import ./farm { Farm, farm_with }
import ./health { Health }
import ./roster { Roster }

test "a broken machine doesn't use up a task's tries while a good one is busy" {
  var farm = farm_with(["long", "x"])
  expect farm.send("NEXT w1 good") == "RUN a1 app long"
  for _ in 0..10 {
    if farm.send("NEXT w2 broken").starts_with("RUN") {
      expect farm.send("FAIL a{farm.attempts_started}") == "OK"
    }

    for _ in 0..2 {
      farm.wait(15)
      expect farm.send("PROGRESS a1 0") == "CONTINUE"
    }
  }

  expect farm.send("PUBLISH a1 out") == "PUBLISHED"
  expect farm.send("STATUS app x") == "OK waiting"
  expect farm.send("NEXT w1 good").ends_with(" app x")
}

// Task x has failed four times on m1, while m2 keeps working on another.
fn farm_with_one_try_left() -> Farm {
  var farm = farm_with(["long", "x"])
  expect farm.send("NEXT w2 m2") == "RUN a1 app long"
  for n in 2..=5 {
    expect farm.send("NEXT w1 m1") == "RUN a{n} app x"
    expect farm.send("FAIL a{n}") == "OK"
    for _ in 0..2 {
      farm.wait(15)
      expect farm.send("PROGRESS a1 0") == "CONTINUE"
    }
  }

  farm
}

test "a machine that's refused a last try still gets other tasks" {
  var farm = farm_with_one_try_left()
  expect farm.send("NEXT w1 m1") == "WAIT"
  expect farm.send("TASK app y cc") == "OK"
  expect farm.send("NEXT w1 m1") == "RUN a6 app y"
}

test "a last try isn't kept for a machine that has gone silent" {
  var farm = farm_with_one_try_left()
  expect farm.send("PUBLISH a1 out") == "PUBLISHED"
  farm.wait(29)
  expect farm.send("NEXT w1 m1") == "WAIT"
  farm.wait(1)
  expect farm.send("NEXT w1 m1") == "RUN a6 app x"
}

test "a last try that's kept for a stuck machine doesn't keep that one's task from a duplicate" {
  var crew = Crew()
  original = crew.start("hung", "slug", seconds: stuck)
  expect crew.farm.send("TASK app bad cc") == "OK"
  for _ in 0..4 {
    crew.fail_attempt(crew.take_on("bad", "ant", seconds: 2))
    crew.work(30)
  }

  crew.work(90)
  duplicate = crew.take_on("hung", "ant", seconds: 2)
  expect crew.publish(duplicate) == "PUBLISHED"
  expect crew.publish(original) == "STOP beaten"
  expect crew.ask("slug") == "bad"
}

test "a machine that may have a last try gets that, and not a duplicate" {
  var crew = crew_with_straggler()
  expect crew.farm.send("TASK app u cc") == "OK"
  for n in 1..=4 { crew.fail_attempt(crew.take_on("u", "m{n}", seconds: 1)) }

  crew.work(each(0, 2))
  expect crew.ask(each("good", "new")) == "u"
  expect crew.ask("third") == "t"
}

// ## Many last tries

const failing_machines: List<Text> = ["m0", "m1", "m2", "m3"]

// Task t is stuck on slow. Tasks u0, u1 and so on have each failed on m0, m1, m2 and m3.
fn crew_with_last_tries(count: Int) -> Crew {
  var crew = crew_with_straggler(budget: 2)
  crew.add_other_build(count)
  for machine in failing_machines { crew.fail_together(machine, count) }

  crew
}

test "last tries that are kept from a machine don't keep it from a new task" {
  var crew = crew_with_last_tries(each(100, 101))  // test/last_tries.py has 2,000.
  crew.work(each(0, 31))
  expect crew.farm.send("TASK x fresh cc") == "OK"
  expect crew.publish(crew.take_on("fresh", "m0", seconds: 1)) == "PUBLISHED"
  expect crew.ask("m0") == "WAIT"
  expect crew.ask("new") == "u0"
}

test "last tries that are kept from a machine don't keep it from a duplicate" {
  var crew = crew_with_last_tries(each(100, 101))

  // The machines are healthy again after two minutes, or after a restart, which forgets these.
  if each(true, false) {
    crew.work(120)
  } else {
    crew.farm.state.health = Health.new()
    crew.farm.state.roster = Roster.new()
    crew.work(1)
  }

  expect crew.ask("m0") == "t"
  for machine in failing_machines { expect crew.ask(machine, worker: "2") == "WAIT" }
}

test "a worker gets a last try that waits behind a hundred others, and not a duplicate" {
  var crew = crew_with_last_tries(100)
  expect crew.farm.send("TASK x free cc") == "OK"

  // Machine m0 is the only one of the four that doesn't fail this one.
  for machine in ["m1", "m2", "m3", "m1"] {
    crew.fail_attempt(crew.take_on("free", machine, seconds: 1))
    crew.work(30)
  }

  expect crew.ask("m0") == "free"
}

test "a worker that has just failed a hundred last tries is there for a new task" {
  var crew = crew_with_straggler(budget: 2)
  duplicate = crew.take_on("t", "good", seconds: 100)
  crew.add_other_build(100)
  for machine in ["m1", "m2", "m3", "broken"] { crew.fail_in_turn("broken-1", machine, 100) }

  expect crew.ask("broken") == "WAIT"
  expect crew.farm.send("TASK x new cc") == "OK"
  expect crew.farm.send("PROGRESS {duplicate} 1") == "CONTINUE"
  expect crew.ask("broken") == "new"
}

// ## After a RETRY

// Task x fails once on each of these machines in turn, and each then waits out its pause.
// Meanwhile good keeps working on another task.
fn fail_on(edit crew: Crew, machines: [Str]) {
  for machine in machines {
    expect crew.ask(machine, worker: "2") == "x"
    crew.fail_attempt("a{crew.farm.attempts_started}")
    crew.work(30)
  }
}

// Task x is waiting, and a worker on good is busy with another.
fn crew_with_good_busy() -> Crew {
  var crew = Crew { farm: farm_with([], budget: 0) }
  _ = crew.start("long", "good", seconds: stuck)
  expect crew.farm.send("TASK app x cc") == "OK"
  crew
}

test "a broken machine doesn't use up the new tries, though the good one failed before the RETRY" {
  var crew = crew_with_good_busy()
  fail_on(edit crew, ["good", "broken", "good", "broken", "good"])
  expect crew.farm.send("RETRY app x") == "OK"
  fail_on(edit crew, ["broken"; 4])
  expect crew.ask("broken") == "WAIT"
  expect crew.ask("good", worker: "2") == "x"
}

test "a machine whose attempt was running at the RETRY, and then failed, is still waited for" {
  var crew = crew_with_good_busy()
  expect crew.ask("good", worker: "2") == "x"
  expect crew.farm.send("RETRY app x") == "OK"
  crew.fail_attempt("a2")
  fail_on(edit crew, ["broken"; 4])
  expect crew.ask("broken") == "WAIT"
  expect crew.ask("good", worker: "2") == "x"
}

test "a machine that failed before the RETRY leaves the last try to one that never has" {
  var crew = crew_with_good_busy()
  fail_on(edit crew, ["broken"])
  expect crew.farm.send("RETRY app x") == "OK"
  fail_on(edit crew, ["m1", "m2", "m3", "m4"])
  expect crew.ask("broken") == "WAIT"
  expect crew.ask("good", worker: "2") == "x"
}

test "once every machine has failed since the RETRY, any may have the last try" {
  var crew = crew_with_good_busy()
  fail_on(edit crew, ["broken"])
  expect crew.farm.send("RETRY app x") == "OK"
  fail_on(edit crew, ["good", "broken", "broken", "broken", each("good", "broken")])
  expect crew.farm.send("STATUS app x") == "OK failed"
}

// ## Whole builds

// A task whose name starts with "bad" fails wherever it runs, and so does any on a broken machine.
fn work_if_idle(edit crew: Crew, machine: Str, seconds: Int) {
  if crew.jobs.any(job => job.is_running and job.machine == machine) { return }
  task = crew.ask(machine, seconds)
  if task != "WAIT" and (task.starts_with("bad") or machine.starts_with("broken")) {
    crew.fail_attempt("a{crew.farm.attempts_started}")
  }
}

// Every attempt fails, on any machine, until all the tasks are given up. Then they're retried.
fn retry_after_outage(edit crew: Crew, machines: [Text], names: [Text]) {
  while crew.farm.send("REPORT app").starts_with("OK running") {
    expect crew.second < 1_000
    for machine in machines {
      if crew.ask(machine) != "WAIT" { crew.fail_attempt("a{crew.farm.attempts_started}") }
    }

    crew.work(1)
  }

  for name in names { expect crew.farm.send("RETRY app {name}") == "OK" }
}

test "a build with broken machines gives up just the tasks that fail everywhere" {
  set_time_limit(120s)
  (good_count, broken_count, has_outage) = (each(1, 3), each(0..=4), each(false, true))
  var rng = random.new(each(0..3)), crew = Crew { farm: farm_with([]) }
  var machines =
    List.filled_by(good_count, n => "good{n}") + List.filled_by(broken_count, n => "broken{n}")
  names = List.filled_by(8, n => if rng.below(4) == 0 { "bad{n}" } else { "sound{n}" })
  for name in names { expect crew.farm.send("TASK app {name} cc") == "OK" }

  if has_outage { retry_after_outage(edit crew, machines, names) }
  tries = if has_outage { 10 } else { 5 }
  while crew.farm.send("REPORT app").starts_with("OK running") {
    expect crew.second < 3_000
    rng.shuffle(edit machines)
    for machine in machines {
      work_if_idle(edit crew, machine, seconds: 1 + rng.below(200))
    }

    crew.work(1)
    for job in crew.finished_jobs() { _ = crew.publish(job.id) }
  }

  for name in names {
    status = crew.farm.send("STATUS app {name}")
    if name.starts_with("bad") {
      expect status == "OK failed" and crew.jobs.count(job => job.task == name) == tries
    } else {
      expect status.starts_with("OK published out good")
    }
  }
}
