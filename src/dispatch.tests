import ./farm { farm_running }

test "idle workers get the worst stragglers first, and one duplicate of each" {
  var farm = farm_running([50, 10, 50, 5, 50], budget: 9)
  expect farm.send("NEXT s1 spare") == "RUN a6 app t4"
  expect farm.send("NEXT s2 spare") == "RUN a7 app t2"
  farm.wait(1)
  expect farm.send("NEXT s3 other") == "WAIT"
  expect farm.send("STATUS app t4").starts_with("OK running 2 ")
}

test "whichever of the two asks first publishes, and the other is told to stop" {
  (winner, loser) = each(("a2", "a3"), ("a3", "a2"))
  var farm = farm_running([50, 5])
  expect farm.send("NEXT s1 spare") == "RUN a3 app t2"
  expect farm.send("PUBLISH {winner} one") == "PUBLISHED"
  expect farm.send(each("PROGRESS {loser} 60", "PUBLISH {loser} two")) == "STOP beaten"
  expect farm.send("STATUS app t2").starts_with("OK published one ")
}

test "a duplicate isn't given to the original's machine, even if that passes for healthy" {
  var farm = farm_running([50, 5])
  farm.state.health.set_straggling([])
  expect farm.state.health.is_healthy("m2")
  expect farm.send("NEXT s1 m2") == "WAIT"
  expect farm.send("NEXT s2 spare") == "RUN a3 app t2"
}

test "a duplicate holds its part of the budget until it's told to stop" {
  var farm = farm_running([50, 10, 50, 5, 50])
  expect farm.send("NEXT s1 spare") == "RUN a6 app t4"
  expect farm.send("PUBLISH a4 out") == "PUBLISHED"
  farm.wait(0)
  expect farm.send("NEXT s2 spare") == "WAIT"
  expect farm.send("PROGRESS a6 1") == "STOP beaten"
  farm.wait(0)
  expect farm.send("NEXT s2 spare") == "RUN a7 app t2"
}

test "a build with no budget gets no duplicates, and doesn't hold up another build's" {
  var farm = farm_running([50, 50, 5], budget: 0)
  for line in ["BUILD lib 1", "TASK lib x cc"] { expect farm.send(line) == "OK" }

  expect farm.send("NEXT w4 m4") == "RUN a4 lib x"
  farm.wait(10)
  expect farm.send("NEXT s1 spare") == "WAIT"
  expect farm.send("PROGRESS a4 20") == "CONTINUE"
  farm.wait(0)
  expect farm.send("NEXT s1 spare") == "RUN a5 lib x"
}

test "a straggler whose duplicate fails still comes before a lesser one" {
  var farm = farm_running([5, 10, 20, 50, 50, 50, 50], budget: 2)
  expect farm.send("NEXT s1 spare1") == "RUN a8 app t1"
  expect farm.send("NEXT s2 spare2") == "RUN a9 app t2"
  expect farm.send("FAIL a8") == "OK"
  expect farm.send("NEXT s3 spare3") == "WAIT"
  farm.wait(0)
  expect farm.send("NEXT s3 spare3") == "RUN a10 app t1"
}

test "a straggler that was passed over for lack of budget is the first to get what's freed" {
  var farm = farm_running([2, 5, 20, 50, 50, 50, 50, 50])
  for line in ["BUILD lib 1", "TASK lib x cc"] { expect farm.send(line) == "OK" }

  expect farm.send("NEXT w9 m9") == "RUN a9 lib x"
  expect farm.send("NEXT s1 spare") == "RUN a10 app t1"
  farm.wait(5)
  expect farm.send("PROGRESS a9 5") == "CONTINUE"
  farm.wait(0)

  // The order is t1, t2, x, t3.
  expect farm.send("NEXT s2 spare") == "RUN a11 lib x"
  expect farm.send("PUBLISH a10 out") == "PUBLISHED"
  expect farm.send("NEXT s1 spare") == "WAIT"
  farm.wait(0)
  expect farm.send("NEXT s1 spare") == "RUN a12 app t2"
}

test "a duplicate's end delays no other, unless it makes room for one that was passed over" {
  var farm = farm_running([5, 10, 20, 50, 50, 50, 50], budget: 3)
  expect farm.send("NEXT s1 spare1") == "RUN a8 app t1"
  expect farm.send("NEXT s2 spare2") == "RUN a9 app t2"
  expect farm.send("PUBLISH a8 out") == "PUBLISHED"
  expect farm.send("NEXT s1 spare1") == "RUN a10 app t3"

  farm.wait(0)
  expect farm.send("FAIL a9") == "OK"
  expect farm.send("NEXT s3 spare3") == "RUN a11 app t2"
}

test "a waiting task of any build comes before a duplicate" {
  var farm = farm_running([50, 5])
  for line in ["BUILD lib 0", "TASK lib x link"] { expect farm.send(line) == "OK" }

  expect farm.send("NEXT s1 spare") == "RUN a3 lib x"
  expect farm.send("NEXT s2 spare") == "RUN a4 app t2"
}

test "a straggler that has caught up or finished since the survey isn't duplicated" {
  var farm = farm_running([50, 5])
  expect farm.send(each("PROGRESS a2 90", "PUBLISH a2 out")) is "CONTINUE" | "PUBLISHED"
  expect farm.send("NEXT s1 spare") == "WAIT"
}

test "a task gets three duplicates at most" {
  var farm = farm_running([50, 5])
  for n in 3..=5 {
    expect farm.send("NEXT s{n} spare{n}") == "RUN a{n} app t2"
    expect farm.send("FAIL a{n}") == "OK"
  }

  expect farm.send("NEXT s6 spare6") == "WAIT"
}

test "a task isn't retried while its duplicate carries on" {
  var farm = farm_running([50, 5])
  expect farm.send("NEXT s1 spare") == "RUN a3 app t2"
  expect farm.send("FAIL a2") == "OK"
  expect farm.send("NEXT s2 other") == "WAIT"
  expect farm.send("FAIL a3") == "OK"
  expect farm.send("NEXT s2 other") == "RUN a4 app t2"
}

test "a machine that's running a straggler gets new tasks, but no duplicates" {
  var farm = farm_running([50, 10, 50, 5, 50], budget: 9)
  expect farm.send("NEXT s1 m2") == "WAIT"
  expect farm.send("NEXT s2 m1") == "RUN a6 app t4"
  expect farm.send("TASK app late cc") == "OK"
  expect farm.send("NEXT s1 m2") == "RUN a7 app late"
}

test "a machine whose attempt failed or was lost gets no duplicates for two minutes" {
  var farm = farm_running([50, 5, 50])
  if each(true, false) {
    expect farm.send("FAIL a3") == "OK"
  } else {
    expect farm.send("NEXT w3 m3") == "WAIT"
  }

  expect farm.send("NEXT w4 m4") == "RUN a4 app t3"
  for id in ["a1", "a4"] { expect farm.send("PUBLISH {id} out") == "PUBLISHED" }

  for _ in 0..6 {
    expect farm.send("NEXT w3 m3") == "WAIT"
    farm.wait(20)
    expect farm.send("PROGRESS a2 5") == "CONTINUE"
  }

  expect farm.send("NEXT w3 m3") == "RUN a5 app t2"
}

test "as many duplicates give way as a late task needs" {
  var farm = farm_running([50, 10, 50, 5, 50], budget: 9)
  expect farm.send("NEXT s1 spare") == "RUN a6 app t4"
  expect farm.send("NEXT s2 spare") == "RUN a7 app t2"
  expect farm.send("TASK app late cc") == "OK"

  expect farm.send("PROGRESS a4 6") == "CONTINUE"
  expect farm.send("PROGRESS a6 1") == "STOP needed"
  expect farm.send("PROGRESS a7 1") == "CONTINUE"
  expect farm.send("NEXT s1 spare") == "RUN a8 app late"
}

test "a duplicate doesn't give way if a worker is idle, until that one goes silent" {
  var farm = farm_running([50, 5])
  expect farm.send("NEXT s1 spare") == "RUN a3 app t2"
  expect farm.send("PUBLISH a1 out") == "PUBLISHED"
  expect farm.send("TASK app late cc") == "OK"
  farm.wait(29)
  for id in ["a2", "a3"] { expect farm.send("PROGRESS {id} 6") == "CONTINUE" }

  farm.wait(1)
  expect farm.send("PROGRESS a3 7") == "STOP needed"
}

test "a duplicate doesn't give way once it's its task's only attempt" {
  var farm = farm_running([50, 5])
  expect farm.send("NEXT s1 spare") == "RUN a3 app t2"
  expect farm.send("FAIL a2") == "OK"
  for name in ["x", "y"] { expect farm.send("TASK app {name} cc") == "OK" }

  expect farm.send("PROGRESS a3 1") == "CONTINUE"
}
