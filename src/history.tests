import ./allowance
import ./state { State }

test "only a kind's latest durations are kept" {
  var history = History.new()
  for seconds in 1..=20 { _ = history.record("cc", 1s * seconds, Moment.epoch()) }

  expect history.durations("cc") == List.filled_by(15, i => 1s * (i + 6))
  expect history.durations("link") == []
}

test "when there are too many kinds, the stalest is forgotten, and is no longer charged for" {
  set_time_limit(120s)
  var history = History.new(), state = State.new()
  allowance.recount(edit state)
  for n in 0..max_kinds {
    state.ledger.charge_for_kinds(history.record(Name("k{n}"), 1s, Moment.from_seconds(n)))
  }

  for kind in ["k0", "new"] {
    state.ledger.charge_for_kinds(history.record(Name(kind), 2s, Moment.from_seconds(max_kinds)))
  }

  expect history.kinds.size() == max_kinds
  expect state.ledger.bytes() == history.sum_over_kinds(kind => 200 + 3 * kind.size)
  expect history.durations("k0") == [1s, 2s]
  expect history.durations("k1") == []
}
