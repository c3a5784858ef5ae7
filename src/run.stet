// What's known about one run, which is one seed with one choice of settings.
import bitset { BitSet }
import server/store
import ./reach { Reach }
import ./terms { Cost, Digest, Seed }

pub data RunId { settings: Digest, seed: Seed }

pub RunId is Ordered

pub type Run {
  pub readonly cost: Cost,      // From its first report.
  pub readonly reached: Reach,  // Every checkpoint that any of its reports reached.
  // True if its reports didn't all reach the same checkpoints, so that one rerun may miss some.
  pub readonly varies: Bool = false,
}

pub Run is store.Row

pub fn Run.new(cost: Cost, reached: BitSet) -> Run { Run { cost, reached: reach.pack(reached) } }

// Returns true if the report changed what's known.
pub fn Run.add_repeat(edit self, reached: BitSet) -> Bool {
  claim every checkpoint: Int {
    @reached.has(checkpoint) == ((old @reached).has(checkpoint) or reached.has(checkpoint))
  }

  // A report that agrees with the others doesn't mark the run as varying.
  claim if every checkpoint: Int { (old @reached).has(checkpoint) == reached.has(checkpoint) } {
    not result
  }

  // One that doesn't agree always does.
  claim every checkpoint: Int {
    @varies or (old @reached).has(checkpoint) == reached.has(checkpoint)
  }

  claim if result { @varies } else { identical(self, old self) }

  var ever_reached = @reached.unpack()
  if ever_reached.has_all(reached) and (@varies or reached.has_all(ever_reached)) { return false }
  ever_reached.add_all(reached)
  @reached = reach.pack(ever_reached)
  @varies = true
  true
}
