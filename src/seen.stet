// The checkpoints seen on each build, each with a run that reached it. Unlike the evidence, this
// includes what only repeats and carried runs have reached.
import bitset { BitSet }
import server/store
import ./run { RunId }
import ./terms { BuildId, Checkpoint }

pub data Witness { run: RunId }

pub Witness is store.Row { removed = ["width", "cost"] }

pub type Seen {
  pub readonly witnesses: store.Table<(BuildId, Checkpoint), Witness> = store.Table(),
}

// The seeds were once chosen from these tables, and old data still has them under those names.
pub Seen is store.Tables {
  witnesses as "leaders"
  removed = ["specialists"]
}

pub fn Seen.new() -> Seen { Seen {} }

// Call this for a new run, and whenever a run is found to reach more.
pub fn Seen.add(edit self, build: BuildId, run: RunId, reached: BitSet) {
  // Every checkpoint that the run reached has a witness afterward.
  claim every checkpoint: Checkpoint {
    if reached.has(checkpoint) { @witnesses.row((build, checkpoint)) is not none }
  }

  // A run only becomes the witness of a checkpoint that it reaches.
  claim every key: (BuildId, Checkpoint) {
    @witnesses.row(key) == (old @witnesses).row(key)
      or (key.0 == build and reached.has(key.1) and @witnesses.row(key)?.run == run)
  }

  numbers = reached.list()
  for done, number in numbers {
    invariant every checkpoint: Checkpoint {
      if numbers[..done].has(checkpoint) { @witnesses.row((build, checkpoint)) is not none }
    }

    key = (build, Checkpoint(u32(number)))
    if not @witnesses.has(key) { @witnesses.put(key, Witness { run }) }
  }
}

// Removes up to `limit` of a build's rows, and returns how many went.
pub fn Seen.remove_some(edit self, build: BuildId, limit: Size) -> Int {
  @witnesses.remove_range(:under(build), limit).size
}
