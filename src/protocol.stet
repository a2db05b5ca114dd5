// Parses a line into a request. README.md lists the commands.
import ./names { Budget, Name }
import ./rejection { Rejection }

pub type Command = open_build(build: Name, budget: Budget)

pub fn parse(line: [u8]) -> Command {
  text = line.utf8() else fail Rejection.unknown
  match text.words().list()[..] {
    ["BUILD", build, budget] => :open_build(parse_name(build), parse_budget(budget))
    [word, ..] if is_command(word) => fail Rejection.args
    else => fail Rejection.unknown
  }
}

fn is_command(word: Str) -> Bool { word is "BUILD" }

fn parse_name(word: Str) -> Name { Name.of(word) else fail Rejection.bad }

fn parse_number(word: Str) -> Int { word.parse_digits(10) else fail Rejection.bad }

fn parse_budget(word: Str) -> Budget { Budget.of(parse_number(word)) else fail Rejection.bad }
