import ./farm { Farm, farm_running, farm_with }
import ./names { Name }

test "a rejected request is told why" {
  var farm = farm_with(["x"])
  for (line, rejection) in [
    ("NOPE", "unknown"),
    ("", "unknown"),
    ("BUILD lib", "args"),
    ("NEXT w1", "args"),
    ("BUILD lib -1", "bad"),
    ("BUILD lib 10001", "bad"),
    ("BUILD lib 99999999999999999999", "bad"),
    ("TASK app é cc", "bad"),
    ("TASK app {"x".repeat(201)} cc", "bad"),
    ("PROGRESS a1 101", "bad"),
    ("BUILD app 2", "exists"),
    ("TASK app x link", "exists"),
    ("TASK lib x cc", "missing"),
    ("STATUS app y", "missing"),
  ] {
    expect farm.send(line) == "ERR {rejection}"
  }
}

test "the largest budget, name and output are accepted, and a longer output changes nothing" {
  var farm = Farm {}
  (task, output) = ("t".repeat(200), "o".repeat(1_000))
  for line in ["BUILD b 10000", "TASK b {task} cc"] { expect farm.send(line) == "OK" }

  expect farm.send("NEXT w m") == "RUN a1 b {task}"
  expect farm.send("PUBLISH a1 {output}o") == "ERR bad"
  expect farm.send("STATUS b {task}") == "OK running 1 0"
  expect farm.send("PUBLISH a1 {output}") == "PUBLISHED"
  expect farm.send("STATUS b {task}") == "OK published {output} m"
}

test "tasks are handed out once each, in the order that they were added to any build" {
  var farm = farm_with(["z"])
  for line in ["BUILD lib 0", "TASK lib y cc", "TASK app x cc", "TASK app z cc"] {
    expect farm.send(line) == "OK"
  }

  expect farm.send("STATUS app z") == "OK waiting"
  expect farm.send("NEXT w1 m1") == "RUN a1 app z"
  expect farm.send("NEXT w2 m1") == "RUN a2 lib y"
  expect farm.send("NEXT w3 m2") == "RUN a3 app x"
  expect farm.send("TASK app z cc") == "OK"
  expect farm.send("NEXT w4 m2") == "WAIT"
}

test "a worker that asks again has lost its attempt" {
  var farm = farm_with(["x", "y"])
  expect farm.send("NEXT w1 m1") == "RUN a1 app x"
  expect farm.send("NEXT w1 m1") == "RUN a2 app y"
  expect farm.send("NEXT w2 m2") == "RUN a3 app x"
}

test "only the first attempt to ask publishes, even if it was presumed dead" {
  (first, second) = each(("1", "2"), ("2", "1"))
  var farm = farm_with(["x"])
  expect farm.send("NEXT w1 m1") == "RUN a1 app x"
  expect farm.send("NEXT w1 m2") == "RUN a2 app x"

  expect farm.send("PUBLISH a{first} one") == "PUBLISHED"
  expect farm.send("PUBLISH a{second} two") == "STOP beaten"
  expect farm.send("PUBLISH a{second} one") == "STOP beaten"
  expect farm.send("STATUS app x") == "OK published one m{first}"
  expect farm.send("NEXT w1 m1") == "WAIT"
}

test "an attempt can repeat its request to publish, but can't change its output" {
  var farm = farm_with(["x"])
  expect farm.send("PUBLISH a1 early") == "STOP unknown"
  expect farm.send("NEXT w1 m1") == "RUN a1 app x"
  for _ in 0..2 { expect farm.send("PUBLISH a1 one") == "PUBLISHED" }

  expect farm.send("PUBLISH a1 two") == "STOP beaten"
  expect farm.send("STATUS app x") == "OK published one m1"
}

test "progress gives an estimate, and a beaten attempt is told to stop" {
  var farm = farm_with(["x"])
  expect farm.send("PROGRESS a1 5") == "STOP unknown"
  expect farm.send("NEXT w1 m1") == "RUN a1 app x"
  expect farm.send("NEXT w1 m2") == "RUN a2 app x"
  farm.wait(5)
  expect farm.send("PROGRESS a1 90") == "STOP ended"
  expect farm.send("PROGRESS a2 25") == "CONTINUE"
  expect farm.send("STATUS app x") == "OK running 1 15000"
  farm.wait(16)
  expect farm.send("STATUS app x") == "OK running 1 1"

  expect farm.send("PUBLISH a1 one") == "PUBLISHED"
  expect farm.send("PROGRESS a2 50") == "STOP beaten"
  expect farm.send("PROGRESS a1 100") == "STOP ended"
}

test "a silent worker's task goes back to the front of the queue" {
  var farm = farm_with(["x", "y"])
  expect farm.send("NEXT w1 m1") == "RUN a1 app x"
  farm.wait(29)
  expect farm.send("PROGRESS a1 0") == "CONTINUE"
  farm.wait(29)
  expect farm.send("STATUS app x") == "OK running 1 0"
  farm.wait(1)
  expect farm.send("STATUS app x") == "OK waiting"
  expect farm.send("NEXT w2 m2") == "RUN a2 app x"

  expect farm.send("PUBLISH a2 two") == "PUBLISHED"
  expect farm.send("PUBLISH a1 one") == "STOP beaten"
  expect farm.send("STATUS app x") == "OK published two m2"
}

test "a machine that fails a task leaves it to others for a while" {
  var farm = farm_with(["x"])
  expect farm.send("NEXT w1 m1") == "RUN a1 app x"
  expect farm.send("FAIL a1") == "OK"
  farm.wait(29)
  expect farm.send("NEXT w2 m1") == "WAIT"
  farm.wait(1)
  expect farm.send("NEXT w2 m1") == "RUN a2 app x"
}

test "machines whose names differ only in case are two machines" {
  var farm = farm_with(["x"])
  expect farm.send("NEXT w1 rack1") == "RUN a1 app x"
  expect farm.send("FAIL a1") == "OK"
  expect farm.send("NEXT w1 rack1") == "WAIT"
  expect farm.send("NEXT w2 RACK1") == "RUN a2 app x"
}

test "a task is given up after five tries" {
  var farm = farm_with(["x"])
  for n in 1..=5 {
    expect farm.send("NEXT w{n} m{n}") == "RUN a{n} app x"
    expect farm.send("FAIL a{n}") == "OK"
  }

  expect farm.send("STATUS app x") == "OK failed"
  expect farm.send("NEXT w6 m6") == "WAIT"
}

test "an attempt can't take back its output by failing" {
  var farm = farm_with(["x"])
  expect farm.send("NEXT w1 m1") == "RUN a1 app x"
  expect farm.send("PUBLISH a1 one") == "PUBLISHED"
  expect farm.send("FAIL a1") == "OK"
  expect farm.send("STATUS app x") == "OK published one m1"
}

test "a new worker is refused while there are too many" {
  var farm = farm_with([])
  for n in 0..10_000 {
    farm.state.hear_worker(Worker { name: Name("w{n}"), machine: "m1" }, :ready, farm.now)
  }

  expect farm.send("NEXT new m1") == "ERR full"
  expect farm.send("NEXT w1 m1") == "WAIT"
  farm.wait(30)
  expect farm.send("NEXT new m1") == "WAIT"
}

test "a dropped build's attempts are stopped, and can't publish into a new build of that name" {
  var farm = farm_running([50, 5])
  for line in ["BUILD apple 0", "DROP app"] { expect farm.send(line) == "OK" }

  expect farm.send("NEXT s1 spare") == "WAIT"
  expect farm.send("DROP app") == "ERR missing"
  expect farm.send("PROGRESS a1 60") == "STOP unknown"

  for line in ["BUILD app 3", "TASK app t2 cc"] { expect farm.send(line) == "OK" }

  expect farm.send("PUBLISH a2 stale") == "STOP unknown"
  expect farm.send("STATUS app t2") == "OK waiting"
}

test "dropping a build leaves the others alone" {
  var farm = farm_with(["x"])
  for line in ["BUILD ap 0", "TASK ap y cc", "DROP ap"] { expect farm.send(line) == "OK" }

  expect farm.send("NEXT w1 m1") == "RUN a1 app x"
  expect farm.send("NEXT w2 m2") == "WAIT"
}
