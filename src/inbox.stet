// The requests that have been sent but not yet carried out. Any of them may be a worker's report,
// so the server catches up with them before it presumes a worker dead.
//
// A connection carries out one request at a time, so a report is in one of three places:
// - *unread*, because the server has been too busy to read it;
// - *held up* behind earlier requests on its own connection;
// - *in hand*, because it has been read and is waiting to be saved.
import runtime
import tasks
import ./clock { SteadyClock }
import ./hearing { Hearing }

// ## What the connections note

pub shared port Inbox = Traffic {
  take_in_hand,
  finish,
  count_taken,
  has_any_of_first,
  note_answer,
  count_hold_ups,
}

// Commands are numbered in the order that they're taken in hand.
pub type Traffic { taken: Int = 0, in_hand: Set<Int> = Set(), hold_ups: Int = 0 }

// A command is in hand until this is dropped, even by a panic.
pub unique type Ticket { number: Int } cleanup Inbox.finish(number)

const slow_request = 50ms

pub fn Traffic.new() -> Traffic { Traffic {} }

pub fn Traffic.take_in_hand(edit self) -> Ticket {
  @taken += 1
  @in_hand.add(@taken)
  Ticket { number: @taken }
}

pub fn Traffic.finish(edit self, number: Int) { @in_hand.swap_remove(number) }

pub fn Traffic.count_taken(self) -> Int { @taken }

pub fn Traffic.has_any_of_first(self, count: Int) -> Bool {
  @in_hand.any(number => number <= count)
}

// It's a hold-up if a request was slow, and more had come behind it on its connection.
pub fn Traffic.note_answer(edit self, took: Duration, has_more_behind: Bool) {
  if took >= slow_request and has_more_behind { @hold_ups += 1 }
}

pub fn Traffic.count_hold_ups(self) -> Int { @hold_ups }

// ## Catching up

// The server has read what was sent to it once it has been idle in this many short pauses.
const calm_pauses = 10
const pause = 10ms
const min_idle = 1ms  // Even a busy server counts as idle while it asks for more input.

pub const least_time_to_catch_up = pause * calm_pauses

// Waits for every report that has been sent so far. A server that stays busy gets one timeout to
// come to those that it hasn't read. Returns false if it's canceled.
pub fn catch_up(edit hearing: Hearing, clock: SteadyClock) -> Bool {
  deadline = clock.now() + hearing.timeout
  loop {
    hold_ups = Inbox.count_hold_ups()

    // A connection reads nothing while its command is in hand, though the server may seem idle as
    // it waits for the disk. So those commands have to finish first.
    if not wait_for_commands_in_hand(edit hearing, clock) { return false }
    if not wait_for_reads(edit hearing, clock, deadline) { return false }

    // The reports that have just been read are in hand in their turn.
    if not wait_for_commands_in_hand(edit hearing, clock) { return false }

    // If there was a hold-up meanwhile, a report may still be behind it, so go round again.
    if Inbox.count_hold_ups() == hold_ups or clock.now() >= deadline { return true }
  }
}

// Waits for the commands that are in hand now, and not for any later ones.
fn wait_for_commands_in_hand(edit hearing: Hearing, clock: SteadyClock) -> Bool {
  (count, started) = (Inbox.count_taken(), clock.now())
  while Inbox.has_any_of_first(count) {
    if tasks.sleep(pause) is not :woke { return false }
  }

  hearing.note_delay(clock.now() - started, clock.now())
  true
}

// Lets the connections read what has come.
fn wait_for_reads(edit hearing: Hearing, clock: SteadyClock, deadline: Moment) -> Bool {
  var calm = 0
  while calm < calm_pauses {
    before = runtime.read(:idle_micros)
    if not hearing.sleep(clock, pause) { return false }
    was_busy = before is some(earlier)
      and runtime.read(:idle_micros) is some(idle)
      and idle - earlier < min_idle.micros()
    if not was_busy or clock.now() >= deadline { calm += 1 }
  }

  true
}
