test "only a kind's latest durations are kept" {
  var history = History.new()
  for seconds in 1..=20 { _ = history.record("cc", 1s * seconds, Moment.epoch()) }

  expect history.durations("cc") == List.filled_by(15, i => 1s * (i + 6))
  expect history.durations("link") == []
}

test "when there are too many kinds, the stalest is forgotten" {
  set_time_limit(120s)
  var history = History.new()
  var bytes = 0
  for n in 0..max_kinds {
    bytes += history.record(Name("k{n}"), 1s, Moment.from_seconds(n))
  }

  for kind in ["k0", "new"] {
    bytes += history.record(Name(kind), 2s, Moment.from_seconds(max_kinds))
  }

  expect history.kinds.size() == max_kinds and history.bytes() == bytes
  expect history.durations("k0") == [1s, 2s]
  expect history.durations("k1") == []
}
