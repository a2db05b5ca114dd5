// Finds an attempt, and carries out what its end means for its task, machine and dependents.
part of state

// Where an attempt is kept: in the task with this key, at this place in its list.
pub data Place { key: TaskKey, at: Size }

pub fn State.find_attempt(self, id: AttemptId) -> Place? {
  claim if result is some(place) {
    @tasks.row(place.key) is some(task) and task.place_of(id) == place.at
  }

  claim every other: TaskKey {
    if @tasks.row(other) is some(task) and task.place_of(id) is not none { result?.key == other }
  }

  (key, task) = try @tasks.find(it => it.attempt, id)
  at = task.attempts.find_where(attempt => attempt.id == id)
  Place { key, at: at else panic("the index has only the ids of a task's attempts") }
}

pub fn State.find_running_on(self, worker: Name) -> Place? {
  (key, task) = try @tasks.find(it => it.worker, worker)
  at = task.attempts.find_where(attempt => attempt.is_running() and attempt.worker.name == worker)
  Place { key, at: at else panic("the index has only the workers of running attempts") }
}

pub fn State.attempt(self, place: Place) -> Attempt { @task(place.key).attempts[place.at] }

// Ends a running attempt that has come to nothing.
pub fn State.end_attempt(edit self, place: Place, mishap: Mishap, now: Moment) {
  claim @starts_and_records_nothing_since(old self) and identical(@roster, old @roster)

  @edit_task(place.key, task => task.end_attempt(place.at, mishap, now))
  @health.note_trouble(@attempt(place).worker.machine, now)
  prove @starts_and_records_nothing_since(old self)
  @skip_dependents_if_given_up(place.key)
}

// Returns whether the task's output is now this one, from this attempt.
pub fn State.publish(edit self, place: Place, output: Output, now: Moment) -> Bool {
  claim @starts_nothing_since(old self)
  claim if (old self).counts_needs_right() { @counts_needs_right() } by {
    counts_stay_right(old self, self)
    counts_follow_output(old self, self, place.key)
  }

  claim every key: TaskKey {
    key == place.key or @publication(key) == (old self).publication(key)
  }

  claim if (old @tasks).row(place.key) is some(task)
      and task.attempts.get(place.at) is some(attempt) {
    result
        == (if task.publication is some(first) {
          first.by == place.at and first.output == output
        } else {
          true
        })
      and if result { @has_recorded(place.key, attempt.id, output) }
  }

  // Unless a duplicate has just won, this counts against no machine, however long the task took.
  claim if (old @tasks).row(place.key) is some(task) and place.at < task.attempts.size {
    if task.attempts[place.at].role is :original or task.publication is not none {
      identical(@health, old @health)
    }
  }

  stage_before = @task(place.key).stage()
  has_published = @edit_task(place.key, task => task.publish(place.at, output, now))
  if stage_before is not :published {
    task = @task(place.key)
    turnover = @history.record(task.kind, task.attempts[place.at].run_time(), now)
    @ledger.charge_for_kinds(turnover)
    if task.running_original_of(place.at) is some(beaten) {
      @health.note_trouble(beaten.worker.machine, now)
    }

    if stage_before is :failed { @spread_failure(place.key, -1) }
    @meet_need(place.key)
  }

  has_published
}

// Notes that a worker has called, after its request has been carried out.
pub fn State.hear_worker(edit self, worker: Worker, readiness: Readiness, now: Moment) {
  claim identical(self, State { ..old self, roster: @roster })

  is_busy = @tasks.count_by(it => it.worker, worker.name) > 0
  @roster.hear(worker, is_busy, readiness, now)
}

// The latest time that any attempt was heard from.
pub fn State.latest_time(self) -> Moment {
  var latest = Moment.epoch()
  for row in @tasks.all() {
    for attempt in row.value().attempts { latest = max(latest, attempt.heard_at) }
  }

  latest
}
