// RETRY, which gives a task a new round of tries.
import ./farm { Farm }

// Returns a farm with one build, named b. Each of these is a task's name, its kind and its needs.
fn farm_of(tasks: [Str]) -> Farm {
  var farm = Farm {}
  expect farm.send("BUILD b 0") == "OK"
  for task in tasks { expect farm.send("TASK b {task}") == "OK" }

  farm
}

// A worker on a new machine has to be given this task. Returns the attempt's id.
fn start_try(edit farm: Farm, task: Str) -> Text {
  n = farm.attempts_started + 1
  expect farm.send("NEXT w{n} m{n}") == "RUN a{n} b {task}"
  "a{n}"
}

// Each try takes a second.
fn fail_tries(edit farm: Farm, task: Str, count: Int) {
  for _ in 0..count {
    id = start_try(edit farm, task)
    farm.wait(1)
    expect farm.send("FAIL {id}") == "OK"
  }
}

// The task is waiting until it has failed this many more times, and is then given up.
fn expect_tries_left(edit farm: Farm, task: Str, count: Int) {
  for _ in 0..count {
    expect farm.send("STATUS b {task}") == "OK waiting"
    fail_tries(edit farm, task, 1)
  }

  expect farm.send("STATUS b {task}") == "OK failed"
}

fn expect_statuses(edit farm: Farm, tasks: [Str], status: Str) {
  for task in tasks { expect farm.send("STATUS b {task}") == "OK {status}" }
}

fn expect_report(edit farm: Farm, words: Str) {
  report = farm.send("REPORT b")
  for word in words.words() { expect report.words().has(word) }
}

// ## Tasks that were given up

// Task a has been given up and retried. Mid needs it, and top needs mid.
fn farm_with_retried_chain() -> Farm {
  var farm = farm_of(["a cc", "mid cc a", "top cc mid"])
  fail_tries(edit farm, "a", 5)
  expect_report(edit farm, "failed failed=1 skipped=2 wasted_ms=5000")
  expect farm.send("RETRY b a") == "OK"
  farm
}

test "a task that was given up runs again, and then so do those that were skipped" {
  var farm = farm_with_retried_chain()
  expect_statuses(edit farm, ["a"], "waiting")
  expect_statuses(edit farm, ["mid", "top"], "blocked 1")
  expect_report(edit farm, "running failed=0 skipped=0")
  for task in ["a", "mid", "top"] {
    id = start_try(edit farm, task)
    farm.wait(1)
    expect farm.send("PUBLISH {id} out") == "PUBLISHED"
  }

  expect_report(edit farm, "done tasks=3 published=3 wasted_ms=5000")
}

test "a task stays skipped until every failure that it depends on has been retried" {
  var farm = farm_of(["a cc", "c cc", "link ld a c"])
  for task in ["a", "c"] { fail_tries(edit farm, task, 5) }

  for _ in 0..2 {
    expect farm.send("RETRY b a") == "OK"
    expect_statuses(edit farm, ["link"], "skipped")
    expect_report(edit farm, "running failed=1 skipped=1")
  }

  expect farm.send("RETRY b c") == "OK"
  expect_statuses(edit farm, ["link"], "blocked 2")
}

test "a retried task keeps its place, and a machine that was just on it still has to wait" {
  var farm = farm_of(["a cc"])
  fail_tries(edit farm, "a", 5)
  for line in ["TASK b z cc", "RETRY b a"] { expect farm.send(line) == "OK" }

  expect farm.send("NEXT w5 m5") == "RUN a6 b z"
  expect farm.send("TASK b y cc") == "OK"
  expect farm.send("NEXT w7 m7") == "RUN a7 b a"
}

test "an attempt from before a RETRY may still be the first to publish" {
  var farm = farm_with_retried_chain()
  id = start_try(edit farm, "a")
  expect farm.send("PUBLISH a1 out") == "PUBLISHED"
  expect farm.send("PROGRESS {id} 50") == "STOP beaten"
  expect_statuses(edit farm, ["mid"], "waiting")
  expect_statuses(edit farm, ["top"], "blocked 1")
}

test "if the new tries come to nothing, the task's dependents are skipped again" {
  var farm = farm_with_retried_chain()
  expect_tries_left(edit farm, "a", 5)
  expect_statuses(edit farm, ["mid", "top"], "skipped")
  expect_report(edit farm, "failed failed=1 skipped=2 wasted_ms=10000")
}

// ## Counting tries

test "the five new tries take the place of any that were left" {
  var farm = farm_of(["a cc"])
  fail_tries(edit farm, "a", each(0..=5))
  for _ in 0..2 { expect farm.send("RETRY b a") == "OK" }

  expect_tries_left(edit farm, "a", 5)
}

test "an attempt that's running carries on, and isn't one of the five" {
  var farm = farm_of(["a cc"])
  fail_tries(edit farm, "a", each(2, 4))
  id = start_try(edit farm, "a")
  expect farm.send("RETRY b a") == "OK"
  expect farm.send("PROGRESS {id} 50") == "CONTINUE"
  expect farm.send("NEXT other other") == "WAIT"
  expect farm.send("FAIL {id}") == "OK"
  expect_tries_left(edit farm, "a", 5)
}

// Task a has failed 15 times, and has just been retried for the third time.
fn farm_in_fourth_round() -> Farm {
  var farm = farm_of(["a cc", "top cc a"])
  for _ in 0..3 {
    expect_tries_left(edit farm, "a", 5)
    expect farm.send("RETRY b a") == "OK"
  }

  farm
}

test "a task gets 20 tries at most" {
  var farm = farm_in_fourth_round()
  expect_tries_left(edit farm, "a", 5)
  expect farm.send("RETRY b a") == "ERR full"
  expect_statuses(edit farm, ["a"], "failed")
  expect_statuses(edit farm, ["top"], "skipped")
  expect farm.send("NEXT other other") == "WAIT"
}

test "a RETRY is refused once the 16th try has started, and the task keeps those that it had" {
  var farm = farm_in_fourth_round()
  id = start_try(edit farm, "a")
  expect farm.send("RETRY b a") == "ERR full"
  expect farm.send("FAIL {id}") == "OK"
  expect farm.send("RETRY b a") == "ERR full"
  expect_tries_left(edit farm, "a", 4)
}

// ## Other refusals

test "a RETRY that's malformed or names no task is refused as a STATUS is" {
  var farm = farm_of(["a cc"])
  for (words, rejection) in [
    ("b nowhere", "missing"),
    ("nowhere a", "missing"),
    ("", "args"),
    ("b", "args"),
    ("b a a", "args"),
    ("b {"x".repeat(201)}", "bad"),
    ("é a", "bad"),
  ] {
    for command in ["RETRY", "STATUS"] {
      expect farm.send("{command} {words}") == "ERR {rejection}"
    }
  }

  expect farm.send("RETRY b a") == "OK"
  expect_statuses(edit farm, ["a"], "waiting")
}

test "a task that has published can't be retried, however many tries it had" {
  var farm = if each(true, false) { farm_in_fourth_round() } else { farm_of(["a cc"]) }
  id = start_try(edit farm, "a")
  expect farm.send("PUBLISH a1 out") == "PUBLISHED"
  expect farm.send("RETRY b a") == "ERR published"
  expect farm.send("PUBLISH {id} other") == "STOP beaten"
  expect farm.send("RETRY b a") == "ERR published"
  expect_statuses(edit farm, ["a"], "published out m1")
}

test "a task that's blocked or skipped can't be retried" {
  var farm = farm_of(["a cc", "top cc a"])
  expect farm.send("RETRY b top") == "ERR blocked"
  expect_statuses(edit farm, ["top"], "blocked 1")
  fail_tries(edit farm, "a", 5)
  expect farm.send("RETRY b top") == "ERR blocked"
  expect_statuses(edit farm, ["top"], "skipped")
  expect farm.send("NEXT other other") == "WAIT"
}
