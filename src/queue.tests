// What a machine gets when many of the waiting tasks are ones that it may not take.
import ./crew { Crew, crew_with_straggler }
import ./health { Health }
import ./roster { Roster }

const machines: List<Text> = ["m0", "m1", "m2", "m3"]

// Opens build x, with tasks u0, u1 and so on.
fn add_other_build(edit crew: Crew, count: Int) {
  expect crew.farm.send("BUILD x 0") == "OK"
  for n in 0..count { expect crew.farm.send("TASK x u{n} cc") == "OK" }
}

// Returns the id of the attempt, which has to be at this task.
fn take_task(edit crew: Crew, worker: Str, machine: Str, task: Str) -> Text {
  reply = crew.farm.send("NEXT {worker} {machine}")
  expect reply.starts_with("RUN ") and reply.ends_with(" {task}")
  "a{crew.farm.attempts_started}"
}

// The machine has a worker for each task, and they take them all before failing them.
fn fail_together(edit crew: Crew, machine: Str, count: Int) {
  ids = List.filled_by(count, n => take_task(edit crew, "{machine}-{n}", machine, "u{n}"))
  for id in ids { expect crew.farm.send("FAIL {id}") == "OK" }
}

// One worker takes and fails each task in turn.
fn fail_in_turn(edit crew: Crew, worker: Str, machine: Str, count: Int) {
  for n in 0..count {
    id = take_task(edit crew, worker, machine, "u{n}")
    expect crew.farm.send("FAIL {id}") == "OK"
  }
}

test "last tries that are kept from a machine don't keep it from a new task" {
  var crew = crew_with_straggler(budget: 2)
  count = each(100, 101)  // test/last_tries.py has 2,000.
  add_other_build(edit crew, count)
  for machine in machines { fail_together(edit crew, machine, count) }

  crew.work(each(0, 31))
  expect crew.farm.send("TASK x fresh cc") == "OK"
  expect crew.publish(crew.take_on("fresh", "m0", seconds: 1)) == "PUBLISHED"
  expect crew.ask("m0") == "WAIT"
  expect crew.ask("new") == "u0"
}

test "last tries that are kept from a machine don't keep it from a duplicate" {
  var crew = crew_with_straggler(budget: 2)
  add_other_build(edit crew, 101)
  for machine in machines { fail_together(edit crew, machine, 101) }

  // This is what a restart forgets.
  crew.farm.state.health = Health.new()
  crew.farm.state.roster = Roster.new()
  crew.work(1)
  expect crew.ask("m0") == "t"
  for machine in machines { expect crew.ask(machine, worker: "2") == "WAIT" }
}

test "a worker that has just failed a hundred tasks doesn't keep a duplicate from giving way" {
  var crew = crew_with_straggler(budget: 2)
  duplicate = crew.take_on("t", "good", seconds: 100)
  add_other_build(edit crew, 100)
  fail_in_turn(edit crew, "broken-1", "broken", 100)
  last_failure = "FAIL a{crew.farm.attempts_started}"

  // It may be told WAIT before the task is added, and may repeat itself afterwards.
  for request in each(
    ["TASK x new cc", "NEXT broken-1 broken", "TASK x new cc"],
    ["NEXT broken-1 broken", "TASK x new cc", "TASK x new cc"],
    ["TASK x new cc", "NEXT broken-1 broken", last_failure[..]],
  ) {
    expect crew.farm.send(request) == if request.starts_with("NEXT") { "WAIT" } else { "OK" }
  }

  expect crew.farm.send("PROGRESS {duplicate} 1") == "STOP needed"
}

test "a worker that has just failed a hundred last tries is there for a new task" {
  var crew = crew_with_straggler(budget: 2)
  duplicate = crew.take_on("t", "good", seconds: 100)
  add_other_build(edit crew, 100)
  for machine in ["m1", "m2", "m3", "broken"] { fail_in_turn(edit crew, "broken-1", machine, 100) }

  expect crew.ask("broken") == "WAIT"
  expect crew.farm.send("TASK x new cc") == "OK"
  expect crew.farm.send("PROGRESS {duplicate} 1") == "CONTINUE"
  expect crew.ask("broken") == "new"
}
