// The commands that have been read but not yet carried out. Any of them may be a worker's report,
// so the patrol waits for them before it presumes a worker dead.

pub shared port InHand = Commands {
  begin,
  end,
  count_begun,
  has_any_of_first,
  note_queue,
  count_queues,
}

pub type Commands { begun: Int = 0, numbers: Set<Int> = Set(), queues: Int = 0 }

// A command is in hand until this is dropped, even by a panic.
pub unique type Ticket { number: Int } cleanup InHand.end(number)

pub fn Commands.new() -> Commands { Commands {} }

pub fn Commands.begin(edit self) -> Ticket {
  @begun += 1
  @numbers.add(@begun)
  Ticket { number: @begun }
}

pub fn Commands.end(edit self, number: Int) { @numbers.swap_remove(number) }

pub fn Commands.count_begun(self) -> Int { @begun }

pub fn Commands.has_any_of_first(self, count: Int) -> Bool {
  @numbers.any(number => number <= count)
}

// Notes that a slow request has kept others waiting on its connection.
pub fn Commands.note_queue(edit self) { @queues += 1 }

pub fn Commands.count_queues(self) -> Int { @queues }
