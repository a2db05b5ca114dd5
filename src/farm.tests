// A referee with no disk or network, for the tests of other modules.
import error
import ./commands
import ./memory { Memory }
import ./names { AttemptId }
import ./patrol
import ./protocol
import ./queries
import ./rejection { Rejection }
import ./state { State }
import ./survey

// Its attempts are named a1, a2 and so on, in the order that they start.
pub data Farm {
  state: State = State.new(),
  now: Moment = Moment.epoch(),
  attempts_started: Int = 0,
  memory: Memory = memory.ample,
}

// Handles a request as talk.stet does. A rejected request's draft is discarded.
pub fn Farm.send(edit self, line: Str) -> Text {
  var draft = copy @state
  id = AttemptId("a{@attempts_started + 1}")
  reply = match protocol.parse(line) {
    :query(query) => queries.run(draft, query, @now)
    :command(command) => commands.run_within_allowance(edit draft, command, @memory, @now, () => id)
  } catch e {
    return match e {
      Rejection(reason) => "ERR {reason.name}"
      error.Error(_) => "ERR down"
    }
  }

  @state = draft
  while @state.dropping is not none { @state.sweep(@memory) }

  if reply.starts_with("RUN") { @attempts_started += 1 }
  reply
}

// Lets time pass, and then patrols and surveys as the server does, with its default timeout.
pub fn Farm.wait(edit self, seconds: Int) {
  @now += 1s * seconds
  patrol.lose_silent(edit @state, @now - 30s, @now)
  survey.run(edit @state, @now)
}

// ## Steps that many tests take, all in the build named app

// Each of these is a task's name, its kind and its needs.
pub fn Farm.add_tasks(edit self, tasks: [Str]) {
  for task in tasks { expect @send("TASK app {task}") == "OK" }
}

// A worker on a new machine has to be given this task. Returns the attempt's id.
pub fn Farm.start_try(edit self, task: Str) -> Text {
  n = @attempts_started + 1
  expect @send("NEXT w{n} m{n}") == "RUN a{n} app {task}"
  "a{n}"
}

// The task fails on this many new machines. Each try takes a second.
pub fn Farm.fail_tries(edit self, task: Str, count: Int) {
  for _ in 0..count {
    id = @start_try(task)
    @wait(1)
    expect @send("FAIL {id}") == "OK"
  }
}

pub fn Farm.expect_statuses(edit self, tasks: [Str], status: Str) {
  for task in tasks { expect @send("STATUS app {task}") == "OK {status}" }
}

// The report has to have this status, and these figures in this order, as in "failed=1 skipped=2".
pub fn Farm.expect_report(edit self, status: Str, figures: Str) {
  report = @send("REPORT app")
  expect report.starts_with("OK {status} ")
  expect report.words().filter(word => figures.words().has(word)).join(" ") == figures
}

// ## Farms to start from

// Returns a farm with one build, named app, whose tasks are all of the kind cc.
pub fn farm_with(task_names: [Str], budget: Int = 1) -> Farm {
  var farm = Farm {}
  expect farm.send("BUILD app {budget}") == "OK"
  for name in task_names { expect farm.send("TASK app {name} cc") == "OK" }

  farm
}

// Returns a farm whose tasks t1, t2 and so on have each run for ten seconds, and reached these
// percentages. Task t1 has attempt a1, by worker w1 on machine m1.
pub fn farm_running(percents: [Int], budget: Int = 1) -> Farm {
  var farm = farm_with([], budget)
  for n in 1..=percents.size {
    expect farm.send("TASK app t{n} cc") == "OK"
    expect farm.send("NEXT w{n} m{n}") == "RUN a{n} app t{n}"
  }

  farm.wait(10)
  for i, percent in percents {
    expect farm.send("PROGRESS a{i + 1} {percent}") == "CONTINUE"
  }

  farm.wait(0)
  farm
}
