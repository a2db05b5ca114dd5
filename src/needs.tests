import ./farm { Farm, farm_with }

// Each of these is a task's name, its kind and its needs.
fn add_tasks(edit farm: Farm, tasks: [Str]) {
  for task in tasks { expect farm.send("TASK app {task}") == "OK" }
}

fn farm_with_link() -> Farm {
  var farm = farm_with(["a", "c"])
  add_tasks(edit farm, ["link ld a c a", "z cc"])
  farm
}

// ## Adding

test "a task can be added again only with the same needs, in any order" {
  var farm = farm_with_link()
  expect farm.send("TASK app link ld c a") == "OK"
  for task in ["link ld", "link ld a", "link ld a c nowhere", "link cc a c", "z cc a", "z cc z"] {
    expect farm.send("TASK app {task}") == "ERR exists"
  }

  expect farm.send("STATUS app link") == "OK blocked 2"
}

test "a need has to be in the same build already, and a task that's refused isn't added" {
  var farm = farm_with_link()
  for line in ["BUILD lib 1", "TASK lib o cc"] { expect farm.send(line) == "OK" }

  for needs in ["x", "a o"] { expect farm.send("TASK app x cc {needs}") == "ERR missing" }

  expect farm.send("STATUS app x") == "ERR missing"
  expect farm.send("TASK app x cc") == "OK"
  expect farm.send("STATUS app x") == "OK waiting"
}

test "a malformed need is refused before anything else" {
  var farm = farm_with_link()
  malformed = each("é", "x".repeat(201))
  for task in ["app x cc nowhere", "app link ld a", "lib x cc"] {
    expect farm.send("TASK {task} {malformed}") == "ERR bad"
  }
}

test "a dropped build's needs are forgotten, and another build's are kept" {
  var farm = farm_with_link()
  for line in ["BUILD ap 1", "TASK ap a cc", "TASK ap link ld a", "DROP app", "BUILD app 1"] {
    expect farm.send(line) == "OK"
  }

  expect farm.send("TASK app link ld a") == "ERR missing"
  add_tasks(edit farm, ["a cc", "link ld", "link ld"])
  expect farm.send("NEXT w1 m1") == "RUN a1 ap a"
  expect farm.send("NEXT w2 m2") == "RUN a2 app a"
  expect farm.send("PUBLISH a2 out") == "PUBLISHED"
  expect farm.send("STATUS ap link") == "OK blocked 1"
  expect farm.send("PUBLISH a1 out") == "PUBLISHED"
  expect farm.send("STATUS ap link") == "OK waiting"
}

// ## Blocked

test "a task is blocked until its needs have published, and then has its place in the queue" {
  var farm = farm_with_link()
  expect farm.send("STATUS app link") == "OK blocked 2"
  expect farm.send("NEXT w1 m1") == "RUN a1 app a"
  expect farm.send("NEXT w2 m2") == "RUN a2 app c"
  for _ in 0..2 { expect farm.send("PUBLISH a1 out") == "PUBLISHED" }

  expect farm.send("STATUS app link") == "OK blocked 1"
  expect farm.send("PUBLISH a2 out") == "PUBLISHED"
  expect farm.send("STATUS app link") == "OK waiting"
  expect farm.send("NEXT w1 m1") == "RUN a3 app link"
  expect farm.send("NEXT w2 m2") == "RUN a4 app z"
}

test "any recorded output meets a need, once, and also for a task that's added later" {
  var farm = farm_with(["a", "c"])
  add_tasks(edit farm, ["link ld a c"])
  expect farm.send("NEXT w1 m1") == "RUN a1 app a"
  expect farm.send("NEXT w1 m2") == "RUN a2 app a"
  expect farm.send("PUBLISH a1 presumed-dead") == "PUBLISHED"
  expect farm.send("PUBLISH a2 out") == "STOP beaten"
  add_tasks(edit farm, ["late ld a c", "ready ld a"])
  for name in ["link", "late"] { expect farm.send("STATUS app {name}") == "OK blocked 1" }

  expect farm.send("STATUS app ready") == "OK waiting"
}
