// Who gets a task's tries, when some machines can't finish anything.
import ./farm { farm_with }

test "a broken machine doesn't use up a task's tries while a good one is busy" {
  var farm = farm_with(["long", "x"])
  expect farm.send("NEXT w1 good") == "RUN a1 app long"
  for _ in 0..10 {
    if farm.send("NEXT w2 broken").starts_with("RUN") {
      expect farm.send("FAIL a{farm.attempts_started}") == "OK"
    }

    for _ in 0..2 {
      farm.wait(15)
      expect farm.send("PROGRESS a1 0") == "CONTINUE"
    }
  }

  expect farm.send("PUBLISH a1 out") == "PUBLISHED"
  expect farm.send("STATUS app x") == "OK waiting"
  expect farm.send("NEXT w1 good").ends_with(" app x")
}
