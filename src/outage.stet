// When the server last turned a worker away because it couldn't save. This is kept outside the
// store, which can't be changed at such a time.

pub shared port Outage = LastOutage { note, latest }

pub type LastOutage { at: Moment = Moment.epoch() }

pub fn LastOutage.new() -> LastOutage { LastOutage {} }

pub fn LastOutage.note(edit self, now: Moment) { @at = now }

pub fn LastOutage.latest(self) -> Moment { @at }
