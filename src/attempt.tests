// Takes reports as (second, percent), and returns the second at which it's expected to finish.
fn finish_after(reports: [(Int, Percent)]) -> Int {
  worker = Worker { name: "w1", machine: "m1" }
  var attempt = Attempt(AttemptId("a1"), worker, :original, Moment.epoch())
  for (second, percent) in reports { attempt.hear(percent, Moment.epoch() + 1s * second) }

  attempt.expected_finish().seconds()
}

test "a steady attempt is expected to keep its pace, however often it reports" {
  step = each(1, 3, 10, 25)
  for count in 1..=100 / step {
    reports = List.filled_by(count, i => (2 * (i + 1) * step, Percent((i + 1) * step)))
    expect finish_after(reports) == 200
  }
}

test "an attempt that slows down is judged by its recent pace" {
  expect finish_after([(50, 50), (150, 60)]) == 550
  expect finish_after([(50, 50), (100, 55)]) == 347
}

test "a stuck attempt is expected to take as long again" {
  expect finish_after([(40, 0)]) == 80
  expect finish_after([(99, 99), (399, 99)]) == 699
  expect finish_after([(100, 100), (400, 100)]) == 700
}

test "a lower percentage isn't progress, and nor is regaining it" {
  expect finish_after([(90, 90), (190, 10), (290, 90)]) == 490
}
