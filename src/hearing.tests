import random

fn at(second: Int) -> Moment { Moment.epoch() + 1s * second }

test "a worker's timeout runs from the end of the first stall in its silence, and no other" {
  var rng = random.new(each(0..20)), hearing = Hearing(8s, at(0))
  var second = 0, outage_end = 0, stall_ends = List<Int>()
  for _ in 0..100 {
    delay = if rng.below(3) == 0 { rng.below(9) } else { 0 }
    second += 1 + delay
    if delay == 8 { outage_end = second } else if delay > 2 { stall_ends.push(second) }
    hearing.note_delay(1s * delay, at(second))

    // Each worker was last heard from in the middle of a second.
    for heard in max(second - 40, 0)..second {
      start = max(2 * heard + 1, 2 * outage_end)
      restart = stall_ends.map(end => 2 * end).first_where(end => end > start) else start
      is_overdue = hearing.cutoff(at(second)) is some(cutoff) and at(heard) + 500ms <= cutoff
      expect is_overdue == (2 * second - restart >= 16)
    }
  }
}
