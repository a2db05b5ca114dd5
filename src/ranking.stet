// The stragglers that the latest survey found, worst first. An idle worker reads this and not every
// running task. It isn't saved.
import server/store
import ./names { Name }
import ./stragglers { Straggler }

pub type Ranking {
  by_rank: store.Table<Int, Straggler, store.Unsaved> = store.Table(),

  // The builds that have had a straggler passed over since the survey.
  passed_over: store.Table<Name, (), store.Unsaved> = store.Table(),
}

pub Ranking is store.Tables

pub fn Ranking.new() -> Ranking { Ranking {} }

pub fn Ranking.clear(edit self) {
  @by_rank.clear()
  @passed_over.clear()
}

pub fn Ranking.set(edit self, worst_first: [Straggler]) {
  @clear()
  for rank, straggler in worst_first { @by_rank.insert(rank, straggler) }
}

pub fn Ranking.next_after(self, rank: Int) -> (Int, Straggler)? {
  @by_rank.all().after(rank).limit(1).to_list().first()
}

// Leaves out a straggler that no machine may duplicate just now.
pub fn Ranking.pass_over(edit self, rank: Int, build: Name) {
  @by_rank.remove(rank)
  @passed_over.put(build, ())
}

// Call this when a straggler of this build that was passed over may now get a duplicate. The lesser
// ones then wait for the next survey too, or they'd take its turn.
pub fn Ranking.reconsider(edit self, build: Name) {
  if @passed_over.has(build) { @clear() }
}
