// The commands that have been read but not yet carried out. Any of them may be a worker's report,
// so the patrol waits for them before it presumes a worker dead.

pub shared port InHand = Commands { begin, end, count_begun, has_any_of_first }

pub type Commands { begun: Int = 0, numbers: Set<Int> = Set() }

// A command is in hand until this is dropped, even by a panic.
pub unique type Ticket { number: Int } cleanup InHand.end(number)

pub fn Commands.new() -> Commands { Commands {} }

pub fn Commands.begin(edit self) -> Ticket {
  @begun += 1
  @numbers.add(@begun)
  Ticket { number: @begun }
}

pub fn Commands.end(edit self, number: Int) { @numbers.swap_remove(number) }

pub fn Commands.count_begun(self) -> Int { @begun }

pub fn Commands.has_any_of_first(self, count: Int) -> Bool {
  @numbers.any(number => number <= count)
}
