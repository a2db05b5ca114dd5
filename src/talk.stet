// Handles one connection. A reply is sent only once what it tells of is safely on disk.
import error
import net
import tasks
import server/listener
import ./changes
import ./clock { SteadyClock }
import ./commands
import ./inbox { Inbox }
import ./memory
import ./names { AttemptId }
import ./outage { Outage }
import ./protocol { Command }
import ./queries
import ./rejection { Rejection }
import ./state { database }

const max_line_size = 1_048_576  // A link can need thousands of files.

pub const options: listener.Options = listener.Options {
  idle_timeout: 5m,
  request_read_timeout: 30s,
  shutdown_timeout: 4s,
  files_per_connection: 0,
  limits: tasks.Limits { cpu: :per_slice(5m) },  // The largest change takes ten seconds.
  queues_new_callers: false,  // A worker that was kept waiting could be presumed dead.
}

pub fn handle_connection(edit connection: listener.Connection, clock: SteadyClock) {
  loop {
    connection.mark_idle()  // A shutdown doesn't wait for a connection that is between requests.
    line = connection.read_line(max_line_size)
    started = clock.now()
    reply = respond(line, clock) catch e {
      match e {
        // The caller may be speaking another protocol, so its later lines mustn't run as commands.
        Rejection(:unknown) => return connection.send("ERR unknown\n")
        Rejection(reason) => "ERR {reason.name}"
        error.Error(failure) => {
          Log.line("can't save a change: {failure}")
          return connection.send("ERR down\n")
        }
      }
    }

    Inbox.note_answer(clock.now() - started, has_more_behind: not connection.buffered().is_empty())
    connection.send("{reply}\n")
  }
}

pub fn send_goodbye(socket: net.Conn, reason: listener.EndReason) {
  match reason {
    :full => _ = Net.write(socket, "ERR busy\n")
    :too_long => _ = Net.write(socket, "ERR long\n")
    :draining | :idle | :stopped(_) | :closed | :aborted => {}
  }
}

fn respond(line: [u8], clock: SteadyClock) -> Text {
  match protocol.parse(line) {
    :query(query) => queries.run(database.state(), query, clock.now())
    :command(command) => carry_out(command, clock)
  }
}

fn carry_out(command: Command, clock: SteadyClock) -> Text {
  _ticket = Inbox.take_in_hand()
  save(command, clock) catch error.Error(failure) {
    // New work may be refused for a long time while workers are still heard.
    if not command.adds_work() { Outage.note(clock.now()) }
    fail failure
  }
}

fn save(command: Command, clock: SteadyClock) -> Text {
  measured = memory.measure()
  reply = changes.save((state, tx) => {
    if not command.adds_work() { tx.allow_when_full() }
    commands.run_within_allowance(
      edit state,
      command,
      measured,
      clock.now(),
      () => AttemptId(tx.new_id()),
    )
  })

  if command is :drop_build(_) { changes.finish_drop() }
  reply
}
