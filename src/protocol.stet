// Parses a line into a request. README.md lists the commands.
import ./attempt { Worker }
import ./names { AttemptId, Budget, Name, Output, Percent }
import ./rejection { Rejection }
import ./state { TaskKey }

pub type Request = query(Query) | command(Command)

pub type Query = status(TaskKey) | report(build: Name)

pub type Command =
  | open_build(build: Name, budget: Budget)
  | drop_build(build: Name)
  | add_task(key: TaskKey, kind: Name, needs: List<Name>)
  | retry_task(key: TaskKey)
  | next(Worker)
  | tell(id: AttemptId, news: News)

// What a worker has to say about its attempt.
pub type News = progress(Percent) | finished(Output) | failed

// When the disk is short, these are refused first, so that the work that's there can finish. What's
// refused when memory is short is up to allowance.stet, and a RETRY never is.
pub fn Command.adds_work(self) -> Bool {
  self is :open_build(_, _) | :add_task(_, _, _) | :retry_task(_)
}

pub fn parse(line: [u8]) -> Request {
  text = line.utf8() else fail Rejection.unknown
  words = text.words().list()
  match words[..] {
    ["BUILD", build, budget] => :command(:open_build(parse_name(build), parse_budget(budget)))
    ["TASK", build, task, kind, ..] => {
      needs = words[4..].map(word => parse_name(word))
      :command(:add_task(parse_key(build, task), parse_name(kind), needs))
    }
    ["RETRY", build, task] => :command(:retry_task(parse_key(build, task)))
    ["STATUS", build, task] => :query(:status(parse_key(build, task)))
    ["REPORT", build] => :query(:report(parse_name(build)))
    ["DROP", build] => :command(:drop_build(parse_name(build)))
    ["NEXT", name, machine] =>
      :command(:next(Worker { name: parse_name(name), machine: parse_name(machine) }))
    ["PROGRESS", id, percent] => :command(:tell(parse_id(id), :progress(parse_percent(percent))))
    ["PUBLISH", id, output] => :command(:tell(parse_id(id), :finished(parse_output(output))))
    ["FAIL", id] => :command(:tell(parse_id(id), :failed))
    [word, ..] if is_command(word) => fail Rejection.args
    else => fail Rejection.unknown
  }
}

fn is_command(word: Str) -> Bool {
  word is "BUILD" | "TASK" | "RETRY" | "STATUS" | "REPORT" | "DROP"
    or word is "NEXT" | "PROGRESS" | "PUBLISH" | "FAIL"
}

fn parse_name(word: Str) -> Name { Name.of(word) else fail Rejection.bad }

fn parse_key(build: Str, task: Str) -> TaskKey { (parse_name(build), parse_name(task)) }

fn parse_id(word: Str) -> AttemptId { AttemptId(parse_name(word)) }

fn parse_output(word: Str) -> Output { Output.of(word) else fail Rejection.bad }

fn parse_number(word: Str) -> Int { word.parse_digits(10) else fail Rejection.bad }

fn parse_budget(word: Str) -> Budget { Budget.of(parse_number(word)) else fail Rejection.bad }

fn parse_percent(word: Str) -> Percent { Percent.of(parse_number(word)) else fail Rejection.bad }
