// What's known about one run, which is one seed with one choice of settings.
import bitset { BitSet }
import server/store
import ./terms { Checkpoint, Cost, Digest, Seed }

pub data RunId { settings: Digest, seed: Seed }

pub RunId is Ordered

pub type Run {
  pub readonly cost: Cost,  // From its first report.
  // True if its reports didn't all reach the same checkpoints, so that one rerun may miss some.
  pub readonly varies: Bool = false,
  packed: Packed,
}

pub Run is store.Row

// Every run is saved, so each takes whichever of these is smaller.
type Packed = numbers(List<Checkpoint>) | words(List<u64>)

pub fn Run.new(cost: Cost, reached: BitSet) -> Run { Run { cost, packed: pack(reached) } }

// Returns every checkpoint that any of its reports reached.
pub fn Run.reached(self) -> BitSet {
  match @packed {
    :numbers(checkpoints) => BitSet.of(checkpoints.map(checkpoint => Size(checkpoint)))
    :words(words) => BitSet.of_words(words)
  }
}

pub fn Run.add_repeat(edit self, reached: BitSet) {
  var ever_reached = @reached()
  if ever_reached.key() == reached.key() { return }
  ever_reached.add_all(reached)
  @packed = pack(ever_reached)
  @varies = true
}

fn pack(reached: BitSet) -> Packed {
  if reached.count() < 2 * reached.key().size {
    :numbers(reached.list().map(number => Checkpoint(u32(number))))
  } else {
    :words(copy reached.key())
  }
}
