// What's known about one run, which is one seed with one choice of settings.
import bitset { BitSet }
import server/store
import ./reach { Reach }
import ./terms { Cost, Digest, Seed }

pub data RunId { settings: Digest, seed: Seed }

pub RunId is Ordered

pub type Run {
  pub readonly cost: Cost,      // From its first report.
  pub readonly reached: Reach,  // Every checkpoint that any of its reports reached.
  // True if its reports didn't all reach the same checkpoints, so that one rerun may miss some.
  pub readonly varies: Bool = false,
  // If it varies, the checkpoints that all of its reports reached. A run that was saved as varying
  // before this was recorded has none.
  steady: Reach = :numbers([]),
}

pub Run is store.Row

pub fn Run.new(cost: Cost, reached: BitSet) -> Run { Run { cost, reached: reach.pack(reached) } }

// True if every one of its reports reached the checkpoint.
pub spec fn Run.is_sure_of(self, checkpoint: Int) -> Bool {
  @reached.has(checkpoint) and (not @varies or @steady.has(checkpoint))
}

pub fn Run.sure_checkpoints(self) -> BitSet {
  claim every checkpoint: Int { result.has(checkpoint) == @is_sure_of(checkpoint) }

  var sure = @reached.unpack()
  if @varies { sure.retain_all(@steady.unpack()) }
  sure
}

// Returns the checkpoints that it counts for, given those that any run on its build is sure of.
pub fn Run.counted_checkpoints(self, assured: BitSet) -> BitSet {
  claim every checkpoint: Int {
    result.has(checkpoint)
      == (@is_sure_of(checkpoint) or (@reached.has(checkpoint) and not assured.has(checkpoint)))
  }

  var counted = @reached.unpack()
  counted.remove_all(assured)
  counted.add_all(@sure_checkpoints())
  counted
}

// Returns true if the report changed what's known.
pub fn Run.add_repeat(edit self, reached: BitSet) -> Bool {
  claim every checkpoint: Int {
    @reached.has(checkpoint) == ((old @reached).has(checkpoint) or reached.has(checkpoint))
  }

  claim every checkpoint: Int {
    @is_sure_of(checkpoint) == ((old self).is_sure_of(checkpoint) and reached.has(checkpoint))
  }

  // A report that agrees with the others doesn't mark the run as varying.
  claim if every checkpoint: Int { (old @reached).has(checkpoint) == reached.has(checkpoint) } {
    not result
  }

  // One that doesn't agree always does.
  claim every checkpoint: Int {
    @varies or (old @reached).has(checkpoint) == reached.has(checkpoint)
  }

  claim if result { @varies } else { identical(self, old self) }

  var ever_reached = @reached.unpack(), sure = @sure_checkpoints()
  if ever_reached.has_all(reached) and reached.has_all(sure) { return false }
  ever_reached.add_all(reached)
  sure.retain_all(reached)
  @reached = reach.pack(ever_reached)
  @steady = reach.pack(sure)
  @varies = true
  true
}
