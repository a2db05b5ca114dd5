// What becomes of a straggler's backups when an attempt ends without an output.
import ./crew { Crew, crew_with_straggler, stuck }

// The attempts at task t of `crew_with_straggler`, in the order that they start.
const original = "a4"
const first_duplicate = "a5"
const second_duplicate = "a6"

// The worker on good has just been given a duplicate of t, which will take `seconds`.
fn crew_with_duplicate(seconds: Int = 1) -> Crew {
  var crew = crew_with_straggler()
  expect crew.take_on("t", "good", seconds) == first_duplicate
  crew
}

test "the time left goes by the attempts that have made progress" {
  var farm = crew_with_straggler().farm
  farm.wait(1)
  expect farm.send("STATUS app t") == "OK running 1 98000"
  expect farm.send("NEXT w good") == "RUN {first_duplicate} app t"
  expect farm.send("STATUS app t") == "OK running 2 98000"
  expect farm.send("PROGRESS {first_duplicate} 0") == "CONTINUE"
  expect farm.send("STATUS app t") == "OK running 2 98000"

  farm.wait(1)
  expect farm.send("PROGRESS {first_duplicate} 50") == "CONTINUE"
  expect farm.send("STATUS app t") == "OK running 2 1000"
  farm.wait(2)
  expect farm.send("STATUS app t") == "OK running 2 1"
}

// ## Taking over

// The original has failed, its duplicate on good hangs at 20%, and third has a duplicate of that.
fn crew_with_second_duplicate() -> Crew {
  var crew = crew_with_duplicate()
  crew.hang(first_duplicate, 20)
  crew.fail_attempt(original)
  crew.work(2)
  expect crew.take_on("t", "third", seconds: 5) == second_duplicate
  crew
}

test "a duplicate that outlives its original and hangs gets a duplicate of its own" {
  var crew = crew_with_second_duplicate()
  expect crew.ask("good", worker: "2") == "WAIT"
  expect crew.publish(second_duplicate) == "PUBLISHED"
  expect crew.farm.send("PROGRESS {first_duplicate} 20") == "STOP beaten"
  crew.farm.expect_report("done", "duplicates=2 duplicates_won=1")
}

test "a duplicate that has taken over never gives way, but its own duplicate does" {
  var crew = crew_with_second_duplicate()
  for name in ["x", "y"] { expect crew.farm.send("TASK app {name} cc") == "OK" }

  expect crew.farm.send("PROGRESS {first_duplicate} 20") == "CONTINUE"
  expect crew.farm.send("PROGRESS {second_duplicate} 1") == "STOP needed"
}

test "a duplicate that's beaten doesn't take over, and uses the budget until it's told to stop" {
  var crew = crew_with_duplicate()
  expect crew.publish(original) == "PUBLISHED"
  next = crew.start("u", "slow", stuck)
  crew.farm.wait(3)
  expect crew.farm.send("PROGRESS {next} 1") == "CONTINUE"
  crew.farm.wait(0)
  expect crew.ask("third") == "WAIT"
  expect crew.farm.send("PROGRESS {first_duplicate} 50") == "STOP beaten"
  crew.farm.wait(1)
  expect crew.ask("third") == "u"
}

test "a duplicate takes over however its original is lost, and frees the budget for another task" {
  var crew = crew_with_straggler()
  _ = crew.start("u", "snail", seconds: 80)
  crew.work(1)
  expect crew.take_on("t", "good", seconds: 50) == "a6"
  if each(true, false) {
    expect crew.ask("slow") == "WAIT"
  } else {
    crew.fall_silent(original)
    crew.work(29)
    expect crew.ask("third") == "WAIT"
  }

  crew.work(1)
  expect crew.ask("third") == "u"
}

test "a duplicate doesn't take over from an original that fails after there's an output" {
  var crew = crew_with_duplicate()
  crew.fail_attempt(first_duplicate)
  crew.work(1)
  expect crew.take_on("t", "third", seconds: 50) == second_duplicate
  expect crew.publish(first_duplicate) == "PUBLISHED"
  crew.fail_attempt(original)
  expect crew.farm.state.duplicates_of("app") == 1
}

test "a duplicate that beats one that took over marks its machine, and saves its time left" {
  var crew = crew_with_duplicate(seconds: 50)
  crew.fail_attempt(original)
  crew.work(2)
  expect crew.take_on("t", "third", seconds: 1) == second_duplicate
  crew.work(1)
  expect crew.publish(second_duplicate) == "PUBLISHED"
  crew.farm.expect_report("running", "saved_ms=47000 task_saved_ms=47000")

  _ = crew.start("u", "snail", stuck)
  crew.work(2)
  expect crew.ask("good") == "WAIT"
  expect crew.ask("third") == "u"
}

test "a RETRY gives a task no more duplicates, and one that has taken over is none of the five" {
  var crew = crew_with_second_duplicate()
  expect crew.farm.send("RETRY app t") == "OK"
  for id in [first_duplicate, second_duplicate] { crew.fail_attempt(id) }

  retry = crew.take_on("t", "fourth", stuck)
  crew.work(121)  // The machines that failed are healthy again, but still barred.
  for machine in ["slow", "good", "third"] { expect crew.ask(machine) == "WAIT" }

  crew.fail_attempt(crew.take_on("t", "fifth", stuck))
  crew.work(2)
  expect crew.ask("sixth") == "WAIT"
  crew.fail_attempt(retry)
  for n in 2..=5 { crew.fail_attempt(crew.take_on("t", "m{n}", stuck)) }

  expect crew.farm.send("STATUS app t") == "OK failed"
  crew.farm.expect_report("failed", "duplicates=3 duplicates_won=0")
}

test "a duplicate that takes over is one of the task's three, and none of its five tries" {
  var crew = crew_with_straggler()
  var running = copy original
  for n in 0..3 {
    duplicate = crew.take_on("t", "spare{n}", stuck)
    crew.fail_attempt(running)
    running = duplicate
    crew.work(2)
  }

  expect crew.ask("good") == "WAIT"
  crew.fail_attempt(running)
  for n in 2..=5 { crew.fail_attempt(crew.take_on("t", "m{n}", stuck)) }

  expect crew.farm.send("STATUS app t") == "OK failed"
  crew.farm.expect_report("failed", "duplicates=3 duplicates_won=0")
}

test "a duplicate that's stuck while its original still runs gets no backup" {
  var crew = crew_with_straggler(budget: 9)
  _ = crew.take_on("t", "good", stuck)
  crew.work(10)
  expect crew.ask("third") == "WAIT"
}

// ## Giving way

// A late task makes the duplicate on good give way, and its worker runs that task instead.
fn give_way(edit crew: Crew, duplicate: Str, late: Str) {
  expect crew.farm.send("TASK app {late} link") == "OK"
  expect crew.send_last(duplicate, "PROGRESS {duplicate} 1") == "STOP needed"
  id = crew.take_on(late, "good", seconds: 1)
  crew.work(1)
  expect crew.publish(id) == "PUBLISHED"
}

test "a machine whose duplicate gave way gets another once it's free" {
  var crew = crew_with_duplicate()
  give_way(edit crew, first_duplicate, "late")
  again = crew.take_on("t", "good", seconds: 1)
  crew.work(1)
  expect crew.publish(again) == "PUBLISHED"
  expect crew.farm.send("STATUS app t") == "OK published out good"
  crew.farm.expect_report("running", "duplicates=2 duplicates_won=1")
}

test "a task gets ten duplicates at most, counting those that gave way" {
  var crew = crew_with_straggler()
  for n in 0..10 {
    duplicate = crew.take_on("t", "good", seconds: 2)
    crew.work(1)
    give_way(edit crew, duplicate, "late{n}")
  }

  crew.work(2)
  expect crew.ask(each("good", "third")) == "WAIT"
  crew.farm.expect_report("running", "duplicates=10 duplicates_won=0")
  expect crew.farm.send("REPORT app")
    .ends_with(" wasted_ms=10000 wasted_by_duplicates_ms=10000 skipped=0")
}

test "a worker that has just failed a hundred tasks doesn't keep a duplicate from giving way" {
  var crew = crew_with_straggler(budget: 2)
  duplicate = crew.take_on("t", "good", seconds: 100)
  crew.add_other_build(100)
  crew.fail_in_turn("broken-1", "broken", 100)
  last_failure = "FAIL a{crew.farm.attempts_started}"

  // It may be told WAIT before the task is added, and may repeat itself afterwards.
  for request in each(
    ["TASK x new cc", "NEXT broken-1 broken", "TASK x new cc"],
    ["NEXT broken-1 broken", "TASK x new cc", "TASK x new cc"],
    ["TASK x new cc", "NEXT broken-1 broken", last_failure[..]],
  ) {
    expect crew.farm.send(request) == if request.starts_with("NEXT") { "WAIT" } else { "OK" }
  }

  expect crew.farm.send("PROGRESS {duplicate} 1") == "STOP needed"
}

// ## What a rescue saves

test "a duplicate that takes over and publishes saves the time that it had run by then" {
  var crew = crew_with_duplicate(seconds: 4)
  crew.work(3)
  crew.fail_attempt(original)
  crew.farm.now += 500ms
  expect crew.publish(first_duplicate) == "PUBLISHED"
  crew.farm.expect_report("done", "duplicates=1 duplicates_won=1")
  crew.farm.expect_report("done", "saved_ms=3000 task_saved_ms=3000")
}

test "a rescue counts until the original was presumed dead, and not until it was last heard from" {
  var crew = crew_with_duplicate(seconds: 50)
  crew.work(5)
  crew.fall_silent(original)
  crew.work(45)
  expect crew.publish(first_duplicate) == "PUBLISHED"
  crew.farm.expect_report("done", "saved_ms=35000 task_saved_ms=35000")
}

test "a duplicate that takes over in turn saves just its own time" {
  var crew = crew_with_second_duplicate()
  crew.work(4)
  crew.fail_attempt(first_duplicate)
  crew.work(1)
  expect crew.publish(second_duplicate) == "PUBLISHED"
  crew.farm.expect_report("done", "saved_ms=4000 task_saved_ms=4000")
}

test "one that took over, but ended before it published, saves only what a retry has left" {
  var crew = crew_with_duplicate(seconds: 50)
  crew.work(3)
  for id in [original, first_duplicate] { crew.fail_attempt(id) }

  is_retried = each(false, true)
  if is_retried { _ = crew.take_on("t", "third", seconds: 10) }
  crew.work(2)
  expect crew.publish(first_duplicate) == "PUBLISHED"
  expect crew.farm.send("REPORT app")
    .contains(" task_saved_ms={if is_retried { 8_000 } else { 0 }} ")
}

// The task's original has just become a straggler. Its duplicate has run for a second when the
// original fails, and publishes at once.
fn rescue(edit crew: Crew, task: Str, straggler: Str) {
  duplicate = crew.take_on(task, "good", seconds: 1)
  crew.work(1)
  crew.fail_attempt(straggler)
  expect crew.publish(duplicate) == "PUBLISHED"
}

test "a rescue brings forward a task that needs it, unless that had to wait for a worker anyway" {
  (idle_seconds, saved_ms) = each((0, 2_000), (2, 1_000))
  is_added_early = each(true, false)
  var crew = crew_with_straggler()
  if is_added_early { expect crew.farm.send("TASK app u cc t") == "OK" }
  rescue(edit crew, "t", original)
  expect crew.farm.send("TASK app u cc t") == "OK"
  crew.work(idle_seconds)
  straggler = crew.take_on("u", "slow2", stuck)
  crew.work(1)
  rescue(edit crew, "u", straggler)
  crew.farm.expect_report("done", "saved_ms={saved_ms} task_saved_ms=2000")
}

test "a task is held up by its need with the latest late finish, from its first attempt's start" {
  var crew = crew_with_duplicate(seconds: 20)
  other = crew.start("other", "third", seconds: 12)
  for task in ["u ld t other", "v ld u"] { expect crew.farm.send("TASK app {task}") == "OK" }

  expect crew.ask("idle") == "WAIT"
  crew.work(10)
  crew.fail_attempt(original)
  expect crew.publish(first_duplicate) == "PUBLISHED"
  crew.work(2)
  expect crew.publish(other) == "PUBLISHED"

  // Without the rescue, t would publish in 8 seconds. Neither the retry nor v makes that up.
  failed = crew.take_on("u", "m1", seconds: 5)
  crew.work(3)
  crew.fail_attempt(failed)
  for task in ["u", "v"] {
    id = crew.take_on(task, "m2", seconds: 5)
    crew.work(5)
    expect crew.publish(id) == "PUBLISHED"
    expect crew.farm.send("REPORT app").contains(" saved_ms=8000 task_saved_ms=10000 ")
  }
}

// ## Tasks that wait for their needs

test "a blocked task holds up no duplicate, and makes none give way until it's unblocked" {
  var crew = crew_with_straggler()
  expect crew.farm.send("TASK app u link") == "OK"
  need = crew.take_on("u", "third", seconds: 100)
  for name in ["v", "w"] { expect crew.farm.send("TASK app {name} cc u") == "OK" }

  duplicate = crew.take_on("t", "good", seconds: 50)
  expect crew.farm.send("PROGRESS {duplicate} 1") == "CONTINUE"
  expect crew.publish(need) == "PUBLISHED"
  expect crew.farm.send("PROGRESS {duplicate} 2") == "STOP needed"
}

test "a task waits as soon as a duplicate publishes its need, while the original still runs" {
  var crew = crew_with_duplicate()
  expect crew.farm.send("TASK app u cc t") == "OK"
  expect crew.publish(first_duplicate) == "PUBLISHED"
  expect crew.ask("good") == "u"
  expect crew.farm.send("PROGRESS {original} 1") == "STOP beaten"
}

test "a skipped task holds up no duplicate, and makes none give way" {
  var crew = crew_with_straggler()
  for task in ["u link", "v cc u", "w cc u"] { expect crew.farm.send("TASK app {task}") == "OK" }

  for n in 1..=5 { crew.fail_attempt(crew.take_on("u", "m{n}", seconds: 1)) }

  crew.work(30)  // Those five workers are no longer idle.
  expect crew.farm.send("STATUS app v") == "OK skipped"
  duplicate = crew.take_on("t", "good", seconds: 50)
  expect crew.farm.send("PROGRESS {duplicate} 1") == "CONTINUE"
}

test "a task that's retried holds up new duplicates, but makes none give way" {
  var crew = crew_with_straggler(budget: 2)
  expect crew.farm.send("TASK app bad link") == "OK"
  for n in 0..5 { crew.fail_attempt(crew.take_on("bad", "m{n}", seconds: 1)) }

  crew.work(121)  // Those five machines are healthy again, and their workers no longer idle.
  duplicate = crew.take_on("t", "good", seconds: 2)
  expect crew.farm.send("RETRY app bad") == "OK"
  expect crew.farm.send("PROGRESS {duplicate} 1") == "CONTINUE"
  crew.fail_attempt(duplicate)
  crew.work(1)
  expect crew.ask("m0") == "bad"
  expect crew.ask("m1") == "t"
}
