// When the server could hear its workers, and so how long a silence counts against one.
import tasks
import ./clock { SteadyClock }

pub type Hearing {
  pub readonly timeout: Duration,

  // Workers can't report while the server is down or unable to save, so their silence is only
  // counted from the end of that.
  pub readonly since: Moment,

  // A stall can keep a worker waiting for a reply, so the first in its silence starts its timeout
  // again. Later ones don't, or a dead worker could be kept alive for ever.
  stall_ends: List<Moment> = [],
}

pub fn Hearing.new(timeout: Duration, since: Moment) -> Hearing { Hearing { timeout, since } }

pub fn Hearing.note_outage(edit self, ended: Moment) { @since = max(@since, ended) }

// Notes that the server has just been held up for this long.
pub fn Hearing.note_delay(edit self, delay: Duration, now: Moment) {
  if delay >= @timeout { @note_outage(now) } else if delay > @timeout / 4 { @stall_ends.push(now) }
}

// Sleeps, and notes how late it wakes. Returns false if it's canceled.
pub fn Hearing.sleep(edit self, clock: SteadyClock, time: Duration) -> Bool {
  due = clock.now() + time
  has_woken = tasks.sleep(time) is :woke
  @note_delay(clock.now() - due, clock.now())
  has_woken
}

// A worker is overdue if it hasn't been heard from after this time. If it's none, no worker is.
pub fn Hearing.cutoff(edit self, now: Moment) -> Moment? {
  // Whatever the stalls, a worker has a whole timeout in which the server could save.
  claim if result is some(cutoff) { @since <= cutoff <= now - @timeout }

  // The latest stall that's a whole timeout old stands for any before it.
  usual = now - @timeout
  while @stall_ends.get(1) is some(next) and next <= usual { _ = @stall_ends.remove(0) }

  has_stalled = @stall_ends.any(end => end > usual)
  cutoff = if has_stalled { try @stall_ends.last_where(end => end <= usual) } else { usual }
  if cutoff >= @since { cutoff } else { none }
}
