// For each checkpoint seen, the best run that reaches it. The kept runs are chosen from these, so a
// build with millions of runs has no more to choose from than it has checkpoints.
import bitset { BitSet }
import server/store
import ./run { RunId }
import ./terms { BuildId, Checkpoint, Cost }

// `width` is the number of checkpoints that the run reaches.
pub data Leader { run: RunId, width: Size, cost: Cost }

fn Leader.beats(self, other: Leader) -> Bool { (-@width, @cost) < (-other.width, other.cost) }

pub type Shortlist {
  pub readonly leaders: store.Table<(BuildId, Checkpoint), Leader> = store.Table(),
}

pub Shortlist is store.Tables

pub fn Shortlist.new() -> Shortlist { Shortlist {} }

// Call this for a new run, and whenever a run is found to reach more.
pub fn Shortlist.offer(edit self, build: BuildId, run: RunId, cost: Cost, reached: BitSet) {
  // Every checkpoint that the run reached has a leader afterward.
  claim every checkpoint: Checkpoint {
    if reached.has(checkpoint) { @leaders.row((build, checkpoint)) is not none }
  }

  // A checkpoint only ever loses its leader to a run that reaches it.
  claim every key: (BuildId, Checkpoint) {
    @leaders.row(key) == (old @leaders).row(key)
      or (key.0 == build and reached.has(key.1) and @leaders.row(key)?.run == run)
  }

  numbers = reached.list()
  challenger = Leader { run, width: numbers.size, cost }
  for number in numbers {
    key = (build, Checkpoint(u32(number)))
    if @leaders.get(key) is some(leader) and not challenger.beats(leader) { continue }
    @leaders.put(key, challenger)
  }
}

// Removes up to `limit` of a build's rows, and returns how many went.
pub fn Shortlist.remove_some(edit self, build: BuildId, limit: Size) -> Int {
  @leaders.remove_range(:under(build), limit).size
}
