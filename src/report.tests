import ./farm { farm_running, farm_with }

test "a duplicate that wins saves time, and the original's effort is wasted until it stops" {
  // At 10 s, t2 is expected to finish at 200 s, and t4 at 100 s.
  var farm = farm_running([50, 5, 50, 10, 50], budget: 2)
  expect farm.send("NEXT s1 spare") == "RUN a6 app t2"
  expect farm.send("NEXT s2 spare") == "RUN a7 app t4"
  farm.wait(10)
  for id in ["a1", "a3", "a5"] { expect farm.send("PUBLISH {id} out") == "PUBLISHED" }

  farm.wait(10)
  for id in ["a6", "a7"] { expect farm.send("PUBLISH {id} out") == "PUBLISHED" }

  expect farm.send("REPORT app").starts_with("OK running ")
  farm.wait(2)
  for id in ["a2", "a4"] { expect farm.send("PROGRESS {id} 40") == "STOP beaten" }

  expect farm.send("REPORT app")
    == "OK done tasks=5 published=5 failed=0 duplicates=2 duplicates_won=2 elapsed_ms=30000 "
      + "saved_ms=170000 task_saved_ms=240000 useful_ms=100000 wasted_ms=64000 "
      + "wasted_by_duplicates_ms=0 skipped=0"
}

test "a duplicate that loses saves nothing, and a silent one's effort ends when it was last heard" {
  var farm = farm_running([50, 5])
  expect farm.send("NEXT s1 spare") == "RUN a3 app t2"
  farm.wait(4)
  expect farm.send("PROGRESS a3 20") == "CONTINUE"
  for id in ["a1", "a2"] { expect farm.send("PUBLISH {id} out") == "PUBLISHED" }

  farm.wait(30)
  expect farm.send("REPORT app")
    == "OK done tasks=2 published=2 failed=0 duplicates=1 duplicates_won=0 elapsed_ms=14000 "
      + "saved_ms=0 task_saved_ms=0 useful_ms=28000 wasted_ms=4000 wasted_by_duplicates_ms=4000 "
      + "skipped=0"
}

test "the build saves no time if another task ends later anyway" {
  var farm = farm_running([50, 50, 24])
  expect farm.send("NEXT s1 spare") == "RUN a4 app t3"
  farm.wait(20)
  for id in ["a1", "a4"] { expect farm.send("PUBLISH {id} out") == "PUBLISHED" }

  farm.wait(20)
  expect farm.send("PUBLISH a2 out") == "PUBLISHED"
  expect farm.send("REPORT app").contains(" saved_ms=0 task_saved_ms=11666 ")
}

test "a build fails once a task is given up" {
  var farm = farm_with(["x"])
  for n in 1..=5 {
    expect farm.send("REPORT app").starts_with("OK running ")
    expect farm.send("NEXT w{n} m{n}") == "RUN a{n} app x"
    farm.wait(1)
    expect farm.send("FAIL a{n}") == "OK"
  }

  expect farm.send("REPORT app")
    == "OK failed tasks=1 published=0 failed=1 duplicates=0 duplicates_won=0 elapsed_ms=0 "
      + "saved_ms=0 task_saved_ms=0 useful_ms=0 wasted_ms=5000 wasted_by_duplicates_ms=0 skipped=0"
}

test "a report covers just its own build" {
  var farm = farm_with(["x"])
  expect farm.send("REPORT ap") == "ERR missing"
  expect farm.send("BUILD ap 1") == "OK"
  expect farm.send("REPORT ap").starts_with("OK done tasks=0 ")
}
