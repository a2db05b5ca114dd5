// The referee's clock. It starts from the machine's date and then runs steadily, so that setting
// the date can't make workers look dead or an attempt end before it began.

pub type SteadyClock { origin: Moment, started: MonotonicTime }

// `latest` is the latest time that was saved, in case the date has been set back since.
pub fn SteadyClock.new(latest: Moment) -> SteadyClock {
  SteadyClock { origin: max(Clock.now(), latest), started: Clock.monotonic() }
}

pub fn SteadyClock.now(self) -> Moment { @origin + (Clock.monotonic() - @started) }
