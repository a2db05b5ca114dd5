// One task and its attempts. Other modules can't write its fields.
part task_upgrade

import server/store
import ./attempt { Attempt, Role, Worker }
import ./names { AttemptId, Name, Output, Percent }

// A task that breaks every worker that runs it is given up after a round of tries. Each RETRY
// starts another round.
const tries_per_round = 5
const max_tries = 20

// A duplicate that gave way never had its chance, so only the second limit counts it.
const max_duplicates = 3
const max_duplicates_in_all = 10

// A machine whose attempt came to nothing leaves the retry to other machines for this long.
pub const retry_pause = 30s

pub type Stage = blocked | skipped | waiting | running | published | failed

pub type StopReason =
  | beaten   // Another attempt has published.
  | needed   // It's a duplicate, and a task that hasn't started needs its worker.
  | ended    // This one has ended, or its worker was presumed dead.
  | unknown  // There's no such attempt.

// How a running attempt can come to nothing, other than by being told to stop.
pub type Mishap =
  | failed  // Its worker says that it can't finish.
  | lost    // Its worker is presumed dead, or has asked for other work.

pub data Publication {
  by: Size,  // The attempt's place in the task's list.
  output: Output,
  // If a duplicate won, how much later the output would have come without it.
  time_saved: Duration,
}

pub type Task {
  pub readonly kind: Name,     // Tasks of one kind are expected to take about as long.
  pub readonly position: Int,  // Waiting tasks are handed out in this order.
  pub readonly attempts: List<Attempt> = [],
  pub readonly publication: Publication? = none,
  pub readonly need_count: Size = 0,
  pub readonly unmet_needs: Size = 0,   // How many of its needs have no output,
  pub readonly failed_needs: Size = 0,  // and how many of those are given up or skipped.

  // The latest late finish among its needs that have published.
  pub readonly late_start: Moment? = none,

  // How many attempts had started by its latest RETRY. The rest are in this round.
  pub readonly round_start: Size = 0,
}
  // **One output.** Once an output is recorded, nothing replaces or removes it.
  claim every method {
    if old @publication is some(first) { @publication == first }
  }

  // **Twenty tries.** It never has more, and those of this round will fit too.
  claim @attempts.count(attempt => attempt.role is :original and attempt.head_start is none) <= 20
  claim @round_start <= @attempts.size
    and tries_among(@attempts[..@round_start]) + tries_per_round <= max_tries

  // One attempt counts as published if there's an output, and otherwise none does.
  claim if @publication is some(publication) { publication.by < @attempts.size }
  claim every at, attempt in @attempts {
    (attempt.status is :published) == (@publication?.by == at)
  }

  // **Needs.** It has no attempt until each of its needs has an output.
  claim @unmet_needs == 0 or @attempts.is_empty()

  // **Machines.** A duplicate is never on a machine that an earlier attempt was on, unless that
  // gave way. An original never starts or takes over while an earlier attempt is running.
  // allow(slow-guard): a task has no more than max_tries + max_duplicates_in_all attempts
  claim every later in 0..@attempts.size {
    every earlier in 0..later { can_come_after(@attempts[later], @attempts[earlier]) }
  }

  // One that gave way is a duplicate that has ended, so every original bars its machine.
  claim every attempt in @attempts {
    if attempt.has_given_way { attempt.role is :duplicate and not attempt.is_running() }
  }

  // A task has at most one duplicate running, so counting such tasks counts duplicates.
  claim @attempts.count(attempt => attempt.is_running() and attempt.role is :duplicate) <= 1

  // **No duplicate is left alone** before there's an output, so a task that's running always has an
  // original, which can be backed up.
  claim if @publication is none and @attempts.any(attempt => attempt.is_running()) {
    @attempts.any(attempt => attempt.is_running() and attempt.role is :original)
  }

  // **Taking over** is for good. It happens only before there's an output, and only when no other
  // attempt is running.
  claim every method {
    every at, was in old @attempts {
      @attempts.get(at) is some(attempt)
        and if attempt.role == was.role {
          attempt.head_start == was.head_start
        } else {
          attempt.role is :original
            and attempt.head_start is not none
            and @publication is none
            and every other in 0..@attempts.size { @attempts[other].is_running() == (other == at) }
        }
    }
  }

fn can_come_after(later: Attempt, earlier: Attempt) -> Bool {
  is_barred = later.worker.machine == earlier.worker.machine and not earlier.has_given_way
  not (later.began_as_duplicate() and is_barred)
    and not (later.role is :original and earlier.is_running())
}

pub Task is store.Row {
  version = 2
  fn upgrade(take old: TaskV1) -> Task { old.upgraded() }
}

pub fn Task.new(kind: Name, position: Int) -> Task { Task { kind, position } }

pub fn Task.stage(self) -> Stage {
  claim if @attempts.is_empty() and @unmet_needs == 0 { result is :waiting }

  if @publication is not none { return :published }
  if @attempts.any(attempt => attempt.is_running()) { return :running }
  if @unmet_needs > 0 {
    return if @failed_needs > 0 { :skipped } else { :blocked }
  }

  if @tries_left() > 0 { :waiting } else { :failed }
}

// Whether it has yet to start, and only lacks a worker.
pub fn Task.is_unstarted(self) -> Bool {
  // The rule on giving way counts tasks by this.
  claim result == (@attempts.is_empty() and @stage() is not :blocked | :skipped)

  @attempts.is_empty() and @unmet_needs == 0
}

// Counts a task as one of this one's needs.
pub fn Task.add_need(edit self, need: Task) {
  require @attempts.is_empty()

  @need_count += 1
  @unmet_needs += 1
  if need.late_finish() is some(late_finish) { @meet_need(late_finish) }
  if need.stage() is :failed | :skipped { @failed_needs += 1 }
}

// One of its needs has published, with this late finish.
pub fn Task.meet_need(edit self, late_finish: Moment) {
  @unmet_needs -= 1
  @late_start = max(@late_start else late_finish, late_finish)
}

pub fn Task.set_failed_needs(edit self, count: Size) { @failed_needs = count }

// If it has published, estimates when it would have without duplicates, its own or its needs'.
pub fn Task.late_finish(self) -> Moment? {
  publication = try @publication
  held_up = if @late_start is some(start) { max(start - @attempts[0].started_at, 0s) } else { 0s }
  @attempts[publication.by].heard_at + publication.time_saved + held_up
}

fn tries_among(attempts: [Attempt]) -> Size {
  attempts.count(attempt => not attempt.began_as_duplicate())
}

// A try is an attempt that started as an original.
pub spec fn Task.try_count(self) -> Int {
  @attempts.count(attempt => attempt.role is :original and attempt.head_start is none)
}

pub fn Task.tries_left(self) -> Int { tries_per_round - tries_among(@attempts[@round_start..]) }

pub fn Task.has_room_for_round(self) -> Bool {
  tries_among(@attempts) + tries_per_round <= max_tries
}

// Gives it a new round of tries, in place of any that it had left.
pub fn Task.start_round(edit self) {
  proved require @has_room_for_round()

  @round_start = @attempts.size
}

pub fn Task.is_running(self, role: Role) -> Bool {
  // The store's rules count duplicates by this.
  claim result == any attempt in @attempts { attempt.status is :running and attempt.role == role }

  @attempts.any(attempt => attempt.is_running() and attempt.role == role)
}

pub spec fn Task.place_of(self, id: AttemptId) -> Int? {
  @attempts.find_where(attempt => attempt.id == id)
}

// Whether an attempt keeps this machine from getting a duplicate of the task.
pub fn Task.bars(self, machine: Name) -> Bool {
  @attempts.any(attempt => attempt.worker.machine == machine and not attempt.has_given_way)
}

pub fn Task.can_be_duplicated(self) -> Bool {
  @publication is none
    and @is_running(:original)
    and not @is_running(:duplicate)
    and @attempts.count(it => it.began_as_duplicate() and not it.has_given_way) < max_duplicates
    and @attempts.count(it => it.began_as_duplicate()) < max_duplicates_in_all
}

pub fn Task.avoids(self, machine: Name, now: Moment) -> Bool {
  @attempts.any(tried => tried.worker.machine == machine and now - tried.heard_at < retry_pause)
}

pub fn Task.has_one_try_left(self) -> Bool { @tries_left() == 1 }

pub fn Task.waits_for_last_try(self) -> Bool { @stage() is :waiting and @has_one_try_left() }

// No duplicate starts while any task is in the backlog. One that waits for its last try is left
// out, since that may be kept for the very machine that's stuck on a straggler.
pub fn Task.is_in_backlog(self) -> Bool {
  // A task that hasn't started is in it, so the rules about the backlog cover that task.
  claim if @is_unstarted() { result }

  @stage() is :waiting and not @has_one_try_left()
}

// The machines on which an attempt has failed or been lost, from the one at `start` on.
pub fn Task.failed_on(self, start: Size) -> Set<Name> {
  require start <= @attempts.size
  claim every machine: Name { result.has(machine) == @has_failed_on(machine, start) }

  failures = @attempts[start..].filter(attempt => attempt.status is :failed | :lost)
  Set.of(failures.map(attempt => attempt.worker.machine))
}

pub spec fn Task.has_failed_on(self, machine: Name, start: Int) -> Bool {
  any at, tried in @attempts {
    at >= start and tried.worker.machine == machine and tried.status is :failed | :lost
  }
}

pub fn Task.running_attempts(self) -> List<Attempt> {
  @attempts.filter(attempt => attempt.is_running())
}

// If this attempt is a duplicate, returns the original that it was started beside, so long as
// that's still running. A retry that started later isn't that original.
pub fn Task.running_original_of(self, at: Size) -> Attempt? {
  require at < @attempts.size
  claim if @attempts[at].role is :original { result is none }

  @attempts[..at].first_where(attempt => attempt.is_running() and attempt.role is :original)
}

pub fn Task.start_original(edit self, id: AttemptId, worker: Worker, now: Moment) {
  require @stage() is :waiting

  @attempts.push(Attempt(id, worker, :original, now))
}

pub fn Task.start_duplicate(edit self, id: AttemptId, worker: Worker, now: Moment) {
  proved require @can_be_duplicated() and not @bars(worker.machine)

  @attempts.push(Attempt(id, worker, :duplicate, now))
}

// Takes a report from an attempt. Returns why it should stop, or none if it should carry on.
// `is_worker_needed` says that more tasks have yet to start than there are idle workers.
pub fn Task.hear(
  edit self,
  at: Size,
  percent: Percent,
  is_worker_needed: Bool,
  now: Moment,
) -> StopReason? {
  require at < @attempts.size

  // **The others are told to stop,** and an attempt only counts as running if it isn't.
  claim if @publication is some(first) and first.by != at { result == :beaten }
  claim (result is none) == @attempts[at].is_running()

  // **Giving way.** A duplicate frees a worker that's needed, unless it has taken over.
  claim if is_worker_needed and @attempts[at].role is :duplicate { result is not none }
  claim @attempts[at].has_given_way == (old @attempts[at].has_given_way or result == :needed)

  // A task's only running attempt is never told to stop before there's an output.
  claim if @publication is none and old @attempts[at].is_running() { @stage() is :running }

  if @publication is some(first) and first.by != at {
    if @attempts[at].is_running() { @attempts[at].end(:stopped, now) }
    return :beaten
  }

  if not @attempts[at].is_running() { return :ended }
  if is_worker_needed and @attempts[at].role is :duplicate {
    @attempts[at].end(:stopped, now)
    @attempts[at].has_given_way = true
    return :needed
  }

  @attempts[at].hear(percent, now)
  none
}

// Ends a running attempt that has come to nothing.
pub fn Task.end_attempt(edit self, at: Size, mishap: Mishap, now: Moment) {
  require at < @attempts.size and @attempts[at].is_running()
  claim @has_handed_over(old self, at, now)

  match mishap {
    :failed => @attempts[at].end(:failed, now)
    :lost => @attempts[at].status = :lost  // Its end is when it was last heard from.
  }

  if @publication is none { hand_over(edit @attempts, now) }
}

// Says that if there's no output, a duplicate that was running beside the attempt that has ended
// has taken over, with the time that it has run until now.
spec fn Task.has_handed_over(self, before: Task, ended: Int, now: Moment) -> Bool {
  every at, was in before.attempts {
    if before.publication is none and at != ended and was.is_running() and was.role is :duplicate {
      @attempts.get(at)?.head_start == now - was.started_at
    }
  }
}

// One of these attempts has just ended. If a duplicate is still running, that was its original.
fn hand_over(edit attempts: [Attempt], now: Moment) {
  at = attempts.find_where(attempt => attempt.is_running() and attempt.role is :duplicate)
    else return
  attempts[at].take_over(head_start: now - attempts[at].started_at)
}

// Records an attempt's output, unless the task has one. Returns whether the task's output is now
// this one from this attempt, so a request that's repeated gets the same answer.
pub fn Task.publish(edit self, at: Size, output: Output, now: Moment) -> Bool {
  require at < @attempts.size

  // **The first to ask** may publish, even if it was presumed dead.
  claim if old @publication is none { result }
  claim result == (@publication?.by == at and @publication?.output == output)
  claim not @attempts[at].is_running()

  // **A rescue** saves the time that the attempt had run when it took over.
  claim if old @publication is none and old @attempts[at].is_running() {
    if @attempts[at].head_start is some(time) { @publication?.time_saved == time }
  }

  if @publication is some(first) {
    if @attempts[at].is_running() { @attempts[at].end(:stopped, now) }
    return first.by == at and first.output == output
  }

  time_saved = @time_saved_by(at, now)
  @attempts[at].end(:published, now)
  @publication = Publication { by: at, output, time_saved }
  true
}

// What it saves if this attempt is the first to publish. One that has taken over saves its head
// start on a retry. Any other duplicate saves the time that its original or a retry had left, which
// is 0 if that's overdue, since there's then no estimate.
fn Task.time_saved_by(self, at: Size, now: Moment) -> Duration {
  require at < @attempts.size

  winner = @attempts[at]
  if not winner.began_as_duplicate() { return 0s }
  if winner.is_running() and winner.head_start is some(head_start) { return head_start }
  beaten = @running_original_of(at)
    else @attempts.first_where(attempt => attempt.is_running() and not attempt.began_as_duplicate())
  if beaten is some(attempt) { max(attempt.expected_finish() - now, 0s) } else { 0s }
}
