import ./farm { Farm, farm_with }

fn farm_with_link() -> Farm {
  var farm = farm_with(["a", "c"])
  farm.add_tasks(["link ld a c a", "z cc"])
  farm
}

// ## Adding

test "a task can be added again only with the same needs, in any order" {
  var farm = farm_with_link()
  expect farm.send("TASK app link ld c a") == "OK"
  for task in ["link ld", "link ld a", "link ld a c nowhere", "link cc a c", "z cc a", "z cc z"] {
    expect farm.send("TASK app {task}") == "ERR exists"
  }

  expect farm.send("STATUS app link") == "OK blocked 2"
}

test "a need has to be in the same build already, and a task that's refused isn't added" {
  var farm = farm_with_link()
  for line in ["BUILD lib 1", "TASK lib o cc"] { expect farm.send(line) == "OK" }

  for needs in ["x", "a o"] { expect farm.send("TASK app x cc {needs}") == "ERR missing" }

  expect farm.send("STATUS app x") == "ERR missing"
  expect farm.send("TASK app x cc") == "OK"
  expect farm.send("STATUS app x") == "OK waiting"
}

test "a malformed need is refused before anything else" {
  var farm = farm_with_link()
  malformed = each("é", "x".repeat(201))
  for task in ["app x cc nowhere", "app link ld a", "lib x cc"] {
    expect farm.send("TASK {task} {malformed}") == "ERR bad"
  }
}

test "a dropped build's needs are forgotten, and another build's are kept" {
  var farm = farm_with_link()
  for line in ["BUILD ap 1", "TASK ap a cc", "TASK ap link ld a", "DROP app", "BUILD app 1"] {
    expect farm.send(line) == "OK"
  }

  expect farm.send("TASK app link ld a") == "ERR missing"
  farm.add_tasks(["a cc", "link ld", "link ld"])
  expect farm.send("NEXT w1 m1") == "RUN a1 ap a"
  expect farm.send("NEXT w2 m2") == "RUN a2 app a"
  expect farm.send("PUBLISH a2 out") == "PUBLISHED"
  expect farm.send("STATUS ap link") == "OK blocked 1"
  expect farm.send("PUBLISH a1 out") == "PUBLISHED"
  expect farm.send("STATUS ap link") == "OK waiting"
}

// ## Blocked

test "a task is blocked until its needs have published, and then has its place in the queue" {
  var farm = farm_with_link()
  expect farm.send("STATUS app link") == "OK blocked 2"
  expect farm.send("NEXT w1 m1") == "RUN a1 app a"
  expect farm.send("NEXT w2 m2") == "RUN a2 app c"
  for _ in 0..2 { expect farm.send("PUBLISH a1 out") == "PUBLISHED" }

  expect farm.send("STATUS app link") == "OK blocked 1"
  expect farm.send("PUBLISH a2 out") == "PUBLISHED"
  expect farm.send("STATUS app link") == "OK waiting"
  expect farm.send("NEXT w1 m1") == "RUN a3 app link"
  expect farm.send("NEXT w2 m2") == "RUN a4 app z"
}

test "any recorded output meets a need, once, and also for a task that's added later" {
  var farm = farm_with(["a", "c"])
  farm.add_tasks(["link ld a c"])
  expect farm.send("NEXT w1 m1") == "RUN a1 app a"
  expect farm.send("NEXT w1 m2") == "RUN a2 app a"
  expect farm.send("PUBLISH a1 presumed-dead") == "PUBLISHED"
  expect farm.send("PUBLISH a2 out") == "STOP beaten"
  farm.add_tasks(["late ld a c", "ready ld a"])
  for name in ["link", "late"] { expect farm.send("STATUS app {name}") == "OK blocked 1" }

  expect farm.send("STATUS app ready") == "OK waiting"
}

// ## Skipped

// Task a has been given up, and p has published.
fn farm_with_skipped() -> Farm {
  var farm = farm_with(["a", "p"])
  farm.add_tasks(["mid cc a", "top cc mid p"])
  farm.fail_tries("a", 5)
  expect farm.send("NEXT w6 m6") == "RUN a6 app p"
  farm.add_tasks(["late cc top"])
  farm.expect_statuses(["mid", "top", "late"], "skipped")
  expect farm.send("NEXT w7 m7") == "WAIT"
  farm.expect_report("running", "tasks=5 published=0 failed=1 skipped=3")
  expect farm.send("PUBLISH a6 out") == "PUBLISHED"
  farm
}

test "all that depends on a task that's given up is skipped, and the build fails once it's over" {
  var farm = farm_with_skipped()
  farm.expect_report("failed", "tasks=5 published=1 failed=1 skipped=3")
}

test "skipped tasks carry on if an ended attempt publishes the task that was given up" {
  var farm = farm_with_skipped()
  expect farm.send("PUBLISH a1 out") == "PUBLISHED"
  farm.expect_statuses(["mid"], "waiting")
  farm.expect_statuses(["top", "late"], "blocked 1")
  farm.expect_report("running", "tasks=5 published=2 failed=0 skipped=0")
  for i, task in ["mid", "top", "late"] {
    expect farm.send("NEXT w7 m7") == "RUN a{i + 7} app {task}"
    expect farm.send("PUBLISH a{i + 7} out") == "PUBLISHED"
  }

  farm.expect_report("done", "tasks=5 published=5 failed=0 skipped=0")
}

test "a task is skipped however its need's last try ends, and a repeat changes nothing" {
  var farm = farm_with(["a"])
  farm.add_tasks(["top cc a"])
  for n in 1..=5 { expect farm.send("NEXT roamer m{n}") == "RUN a{n} app a" }

  farm.expect_statuses(["top"], "blocked 1")
  match each(0..3) {
    0 => expect farm.send("FAIL a5") == "OK"
    1 => expect farm.send("NEXT roamer m6") == "WAIT"
    else => farm.wait(30)
  }

  farm.expect_statuses(["top"], "skipped")
  farm.add_tasks(["other cc", "both cc top other"])
  expect farm.send("FAIL a5") == "OK"
  for _ in 0..2 { expect farm.send("PUBLISH a5 out") == "PUBLISHED" }

  farm.expect_statuses(["top"], "waiting")
  farm.expect_statuses(["both"], "blocked 2")
}

test "a task stays skipped until every failure that it depends on has been published" {
  var farm = farm_with(["a", "c"])
  farm.add_tasks(["left cc a", "right cc a c", "top cc left right a"])
  for task in ["a", "c"] { farm.fail_tries(task, 5) }

  expect farm.send("PUBLISH a1 out") == "PUBLISHED"
  farm.expect_statuses(["left"], "waiting")
  farm.expect_statuses(["right", "top"], "skipped")
  expect farm.send("PUBLISH a6 out") == "PUBLISHED"
  farm.expect_statuses(["right"], "waiting")
  farm.expect_statuses(["top"], "blocked 2")
}
