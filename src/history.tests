test "only a kind's latest durations are kept" {
  var history = History.new()
  for seconds in 1..=20 { history.record("cc", 1s * seconds, Moment.epoch()) }

  expect history.durations("cc") == List.filled_by(15, i => 1s * (i + 6))
  expect history.durations("link") == []
}

test "when there are too many kinds, the stalest is forgotten" {
  set_time_limit(120s)
  var history = History.new()
  for n in 0..max_kinds { history.record(Name("k{n}"), 1s, Moment.from_seconds(n)) }

  for kind in ["k0", "new"] {
    history.record(Name(kind), 2s, Moment.from_seconds(max_kinds))
  }

  expect history.kinds.size() == max_kinds
  expect history.durations("k0") == [1s, 2s]
  expect history.durations("k1") == []
}
