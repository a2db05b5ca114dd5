// The RETRY command, which gives a task a new round of tries.
import ./farm { Farm, farm_with }

// Each of these is a task's name, its kind and its needs. None gets a duplicate.
fn farm_of(tasks: [Str]) -> Farm {
  var farm = farm_with([], budget: 0)
  farm.add_tasks(tasks)
  farm
}

// The task is waiting until it has failed this many more times, and is then given up.
fn expect_tries_left(edit farm: Farm, task: Str, count: Int) {
  for _ in 0..count {
    expect farm.send("STATUS app {task}") == "OK waiting"
    farm.fail_tries(task, 1)
  }

  expect farm.send("STATUS app {task}") == "OK failed"
}

// ## Tasks that were given up

// Task a has been given up and retried. Mid needs it, and top needs mid.
fn farm_with_retried_chain() -> Farm {
  var farm = farm_of(["a cc", "mid cc a", "top cc mid"])
  farm.fail_tries("a", 5)
  farm.expect_report("failed", "failed=1 wasted_ms=5000 skipped=2")
  expect farm.send("RETRY app a") == "OK"
  farm
}

test "a task that was given up runs again, and then so do those that were skipped" {
  var farm = farm_with_retried_chain()
  farm.expect_statuses(["a"], "waiting")
  farm.expect_statuses(["mid", "top"], "blocked 1")
  farm.expect_report("running", "failed=0 skipped=0")
  for task in ["a", "mid", "top"] {
    id = farm.start_try(task)
    farm.wait(1)
    expect farm.send("PUBLISH {id} out") == "PUBLISHED"
  }

  farm.expect_report("done", "tasks=3 published=3 wasted_ms=5000")
}

test "a task stays skipped until every failure that it depends on has been retried" {
  var farm = farm_of(["a cc", "c cc", "link ld a c"])
  for task in ["a", "c"] { farm.fail_tries(task, 5) }

  for _ in 0..2 {
    expect farm.send("RETRY app a") == "OK"
    farm.expect_statuses(["link"], "skipped")
    farm.expect_report("running", "failed=1 skipped=1")
  }

  expect farm.send("RETRY app c") == "OK"
  farm.expect_statuses(["link"], "blocked 2")
}

test "a retried task keeps its place, and a machine that was just on it still has to wait" {
  var farm = farm_of(["a cc"])
  farm.fail_tries("a", 5)
  for line in ["TASK app z cc", "RETRY app a"] { expect farm.send(line) == "OK" }

  expect farm.send("NEXT w5 m5") == "RUN a6 app z"
  expect farm.send("TASK app y cc") == "OK"
  expect farm.send("NEXT w7 m7") == "RUN a7 app a"
}

test "an attempt from before a RETRY may still be the first to publish" {
  var farm = farm_with_retried_chain()
  id = farm.start_try("a")
  expect farm.send("PUBLISH a1 out") == "PUBLISHED"
  expect farm.send("PROGRESS {id} 50") == "STOP beaten"
  farm.expect_statuses(["mid"], "waiting")
  farm.expect_statuses(["top"], "blocked 1")
}

test "if the new tries come to nothing, the task's dependents are skipped again" {
  var farm = farm_with_retried_chain()
  expect_tries_left(edit farm, "a", 5)
  farm.expect_statuses(["mid", "top"], "skipped")
  farm.expect_report("failed", "failed=1 wasted_ms=10000 skipped=2")
}

// ## Counting tries

test "the five new tries take the place of any that were left" {
  var farm = farm_of(["a cc"])
  farm.fail_tries("a", each(0..=5))
  for _ in 0..2 { expect farm.send("RETRY app a") == "OK" }

  expect_tries_left(edit farm, "a", 5)
}

test "an attempt that's running carries on, and isn't one of the five" {
  var farm = farm_of(["a cc"])
  farm.fail_tries("a", each(2, 4))
  id = farm.start_try("a")
  expect farm.send("RETRY app a") == "OK"
  expect farm.send("PROGRESS {id} 50") == "CONTINUE"
  expect farm.send("NEXT other other") == "WAIT"
  expect farm.send("FAIL {id}") == "OK"
  expect_tries_left(edit farm, "a", 5)
}

// Task a has failed 15 times, and has just been retried for the third time.
fn farm_in_fourth_round() -> Farm {
  var farm = farm_of(["a cc", "top cc a"])
  for _ in 0..3 {
    expect_tries_left(edit farm, "a", 5)
    expect farm.send("RETRY app a") == "OK"
  }

  farm
}

test "a task gets 20 tries at most" {
  var farm = farm_in_fourth_round()
  expect_tries_left(edit farm, "a", 5)
  expect farm.send("RETRY app a") == "ERR full"
  farm.expect_statuses(["a"], "failed")
  farm.expect_statuses(["top"], "skipped")
  expect farm.send("NEXT other other") == "WAIT"
}

test "a RETRY is refused once the 16th try has started, and the task keeps those that it had" {
  var farm = farm_in_fourth_round()
  id = farm.start_try("a")
  expect farm.send("RETRY app a") == "ERR full"
  expect farm.send("FAIL {id}") == "OK"
  expect farm.send("RETRY app a") == "ERR full"
  expect_tries_left(edit farm, "a", 4)
}

// ## Other refusals

test "a RETRY that's malformed or names no task is refused as a STATUS is" {
  var farm = farm_of(["a cc"])
  for (words, rejection) in [
    ("app nowhere", "missing"),
    ("nowhere a", "missing"),
    ("", "args"),
    ("app", "args"),
    ("app a a", "args"),
    ("app {"x".repeat(201)}", "bad"),
    ("é a", "bad"),
  ] {
    for command in ["RETRY", "STATUS"] {
      expect farm.send("{command} {words}") == "ERR {rejection}"
    }
  }

  expect farm.send("RETRY app a") == "OK"
  farm.expect_statuses(["a"], "waiting")
}

test "a task that has published can't be retried, however many tries it had" {
  var farm = if each(true, false) { farm_in_fourth_round() } else { farm_of(["a cc"]) }
  id = farm.start_try("a")
  expect farm.send("PUBLISH a1 out") == "PUBLISHED"
  expect farm.send("RETRY app a") == "ERR published"
  expect farm.send("PUBLISH {id} other") == "STOP beaten"
  expect farm.send("RETRY app a") == "ERR published"
  farm.expect_statuses(["a"], "published out m1")
}

test "a task that's blocked or skipped can't be retried" {
  var farm = farm_of(["a cc", "top cc a"])
  expect farm.send("RETRY app top") == "ERR blocked"
  farm.expect_statuses(["top"], "blocked 1")
  farm.fail_tries("a", 5)
  expect farm.send("RETRY app top") == "ERR blocked"
  farm.expect_statuses(["top"], "skipped")
  expect farm.send("NEXT other other") == "WAIT"
}
