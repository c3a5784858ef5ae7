// For each checkpoint seen, two good runs that reach it.
import bitset { BitSet }
import server/store
import ./run { RunId }
import ./terms { BuildId, Checkpoint, Cost }

// The widest run that reaches a checkpoint. `width` is the number of checkpoints that it reaches.
pub data Leader { run: RunId, width: Size, cost: Cost }

fn Leader.beats(self, other: Leader) -> Bool { (-@width, @cost) < (-other.width, other.cost) }

// Leaders alone would leave out a narrow run that reaches what hundreds of wider ones each reach a
// little of. So a checkpoint also has a specialist, which won it in a group of `group_size`, and
// only loses it to a run that wins a group at least twice as large. This is Emek and Rosén's
// method for covering a set in one pass.
pub data Specialist { run: RunId, group_size: Size, cost: Cost }

pub type Shortlist {
  pub readonly leaders: store.Table<(BuildId, Checkpoint), Leader> = store.Table(),
  pub readonly specialists: store.Table<(BuildId, Checkpoint), Specialist> = store.Table(),
}

pub Shortlist is store.Tables

pub fn Shortlist.new() -> Shortlist { Shortlist {} }

// Call this for a new run, and whenever a run is found to reach more.
pub fn Shortlist.offer(edit self, build: BuildId, run: RunId, cost: Cost, reached: BitSet) {
  // Every checkpoint that the run reached has a leader afterward.
  claim every checkpoint: Checkpoint {
    if reached.has(checkpoint) { @leaders.row((build, checkpoint)) is not none }
  }

  // A checkpoint only ever loses its leader to a run that reaches it.
  claim every key: (BuildId, Checkpoint) {
    @leaders.row(key) == (old @leaders).row(key)
      or (key.0 == build and reached.has(key.1) and @leaders.row(key)?.run == run)
  }

  // The same goes for its specialist.
  claim every key: (BuildId, Checkpoint) {
    @specialists.row(key) == (old @specialists).row(key)
      or (key.0 == build and reached.has(key.1) and @specialists.row(key)?.run == run)
  }

  numbers = reached.list()
  challenger = Leader { run, width: numbers.size, cost }
  for number in numbers {
    key = (build, Checkpoint(u32(number)))
    if @leaders.get(key) is some(leader) and not challenger.beats(leader) { continue }
    @leaders.put(key, challenger)
  }

  sizes_to_win = numbers.map(number => {
    size_to_win(@specialists.get((build, Checkpoint(u32(number)))))
  })

  group_size = largest_group(sizes_to_win)
  for i, number in numbers {
    if sizes_to_win[i] > group_size { continue }
    @specialists.put((build, Checkpoint(u32(number))), Specialist { run, group_size, cost })
  }
}

fn size_to_win(holder: Specialist?) -> Int { 2 * (holder?.group_size else 0) }

// Returns the most checkpoints that can be won together, given the size of group that each takes.
fn largest_group(sizes_to_win: [Int]) -> Size {
  var size = sizes_to_win.size
  loop {
    winnable = sizes_to_win.count(needed => needed <= size)
    if winnable == size { return size }
    size = winnable
  }
}

// Removes up to `limit` of a build's rows from each table, and returns how many went.
pub fn Shortlist.remove_some(edit self, build: BuildId, limit: Size) -> Int {
  @leaders.remove_range(:under(build), limit).size
    + @specialists.remove_range(:under(build), limit).size
}
