import ./farm { Farm, farm_running }

fn stragglers_of(farm: Farm) -> List<Text> {
  find(farm.state.busy_tasks(), farm.state.history, farm.now)
    .map(straggler => straggler.place.key.1)
}

test "before any task has finished, the running ones are compared, and the worst comes first" {
  expect stragglers_of(farm_running([50, 10, 50, 5, 50, 10, 50])) == ["t4", "t2", "t6"]
  expect stragglers_of(farm_running([10, 50])) == ["t1"]
}

test "nothing straggles if all are equally slow, or there's nothing to compare with" {
  expect stragglers_of(farm_running(each([1, 1, 1], [0, 0, 0]))) == []
  expect stragglers_of(farm_running([1])) == []
}

test "a straggler has more than one and a half typical times to go" {
  expect stragglers_of(farm_running([50, 50, 25])) == []
  expect stragglers_of(farm_running([50, 50, 24])) == ["t3"]
}

test "an attempt isn't judged until it has run for a quarter of the typical time" {
  expect stragglers_of(farm_running([24, 24, 1])) == []
  expect stragglers_of(farm_running([25, 25, 1])) == ["t3"]
}

test "once three tasks have finished, a slow majority can't pass for typical" {
  var farm = farm_running([99, 99, 99, 10, 10, 10, 10])
  for n in 1..=2 { expect farm.send("PUBLISH a{n} out") == "PUBLISHED" }

  expect farm.send("PUBLISH a2 out") == "PUBLISHED"  // A repeat isn't another finished task.
  expect stragglers_of(farm) == []
  expect farm.send("PUBLISH a3 out") == "PUBLISHED"
  expect stragglers_of(farm) == ["t4", "t5", "t6", "t7"]
}

test "a task is compared with its own kind, in any build" {
  var farm = farm_running([99])
  expect farm.send("PUBLISH a1 out") == "PUBLISHED"
  for line in ["BUILD lib 1", "TASK lib same cc", "TASK lib other link"] {
    expect farm.send(line) == "OK"
  }

  expect farm.send("NEXT w1 m1") == "RUN a2 lib same"
  expect farm.send("NEXT w2 m2") == "RUN a3 lib other"
  farm.wait(10)
  for n in 2..=3 { expect farm.send("PROGRESS a{n} 5") == "CONTINUE" }

  expect stragglers_of(farm) == ["same"]
}

test "an attempt that hangs just before its end becomes a straggler" {
  var farm = farm_running([99, 99])
  expect farm.send("PUBLISH a1 out") == "PUBLISHED"
  farm.wait(16)
  expect farm.send("PROGRESS a2 99") == "CONTINUE"
  expect stragglers_of(farm) == ["t2"]
}
