// referee --listen HOST:PORT [--data DIR] [--timeout 30s]
//
// Hands out a build farm's tasks, backs up the slow ones, and lets one attempt publish each task's
// output. README.md lists the commands.
import cli
import net
import semaphore
import system
import tasks
import server/listener
import server/saved_state
import ./allowance
import ./background
import ./changes { Sweeper }
import ./clock { SteadyClock }
import ./inbox { Inbox, Traffic }
import ./outage { LastOutage, Outage }
import ./state { database }
import ./talk

data Options is cli.Cli {
  listen: net.Address,      // where workers and build drivers connect
  data: cli.File?,          // the folder that holds the builds (data by default)
  timeout: Duration = 30s,  // how long a worker may be silent before it's presumed dead
}

// Telling a task's dependents is one change, and the largest is over the store's usual limit. The
// limits on tasks and names already bound it.
const store_options: saved_state.Options = saved_state.Options { max_change_bytes: system.no_limit }

fn serve(address: net.Address, timeout: Duration) {
  allowance.count_at_start()
  clock = SteadyClock(database.state().latest_time())
  has_listened = listener.serve(
    address.host,
    address.port,
    talk.options,
    port => Console.line("listening on {address.line_with_port(port)}"),
    connection => talk.handle_connection(edit connection, clock),
    talk.send_goodbye,
    background: () => background.run(clock, timeout),
  )
  if not has_listened { tasks.quit(1) }
}

// The exit code is 2 for a bad option, 3 if the data is in use, 4 if it's damaged, and 1 for any
// other failure.
fn main() {
  system.private_file_modes()  // so that this machine's other users can't read what it saves
  options = cli.read<Options>("referee")
  if options.timeout < 1s {
    fail cli.invalid("referee", "--timeout has to be at least 1s")
  }

  data: Path = options.data?.path() else "data"
  with saved_state.Store = database.open_in(data, store_options),
      Outage = LastOutage(),
      Inbox = Traffic(),
      Sweeper = semaphore.Semaphore(1) {
    database.upkeep().run(() => serve(options.listen, options.timeout))
  }
}
