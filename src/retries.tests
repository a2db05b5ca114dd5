// Who gets a task's tries, when some machines can't finish anything.
import random
import ./crew { Crew }
import ./farm { farm_with }

test "a broken machine doesn't use up a task's tries while a good one is busy" {
  var farm = farm_with(["long", "x"])
  expect farm.send("NEXT w1 good") == "RUN a1 app long"
  for _ in 0..10 {
    if farm.send("NEXT w2 broken").starts_with("RUN") {
      expect farm.send("FAIL a{farm.attempts_started}") == "OK"
    }

    for _ in 0..2 {
      farm.wait(15)
      expect farm.send("PROGRESS a1 0") == "CONTINUE"
    }
  }

  expect farm.send("PUBLISH a1 out") == "PUBLISHED"
  expect farm.send("STATUS app x") == "OK waiting"
  expect farm.send("NEXT w1 good").ends_with(" app x")
}

// A task whose name starts with "bad" fails wherever it runs, and so does any on a broken machine.
fn work_if_idle(edit crew: Crew, machine: Str, seconds: Int) {
  if crew.jobs.any(job => job.is_running and job.machine == machine) { return }
  task = crew.ask(machine, seconds)
  if task != "WAIT" and (task.starts_with("bad") or machine.starts_with("broken")) {
    crew.give_up("a{crew.farm.attempts_started}")
  }
}

test "a build with broken machines gives up just the tasks that fail everywhere" {
  set_time_limit(120s)
  (good_count, broken_count) = (each(1, 3), each(0..=4))
  var rng = random.new(each(0..3)), crew = Crew { farm: farm_with([]) }
  var machines =
    List.filled_by(good_count, n => "good{n}") + List.filled_by(broken_count, n => "broken{n}")
  names = List.filled_by(8, n => if rng.below(4) == 0 { "bad{n}" } else { "sound{n}" })
  for name in names { expect crew.farm.send("TASK app {name} cc") == "OK" }

  while crew.farm.send("REPORT app").starts_with("OK running") {
    expect crew.second < 3_000
    rng.shuffle(edit machines)
    for machine in machines {
      work_if_idle(edit crew, machine, seconds: 1 + rng.below(200))
    }

    crew.work(1)
    for job in crew.finished_jobs() { _ = crew.publish(job.id) }
  }

  for name in names {
    status = crew.farm.send("STATUS app {name}")
    if name.starts_with("bad") {
      expect status == "OK failed" and crew.jobs.count(job => job.task == name) == 5
    } else {
      expect status.starts_with("OK published out good")
    }
  }
}
