// Narrows some runs down to those that are needed to reach all that they do.
import bitset { BitSet }
import ./reach { Reach }

// A kept run's index, and a checkpoint that it reaches and no other kept run does.
pub data Kept { index: Size, only: Size }

// A run's index, and the checkpoints that it reaches and no earlier pick does.
data Pick { index: Size, gain: List<Size> }

pub spec fn reaches(runs: [Reach], index: Int, checkpoint: Int) -> Bool {
  0 <= index < runs.size and runs[index].has(checkpoint)
}

spec fn has_none_redundant(runs: [Reach], kept: [Kept]) -> Bool {
  every i in 0..kept.size {
    every j in 0..kept.size { reaches(runs, kept[j].index, kept[i].only) == (i == j) }
  }
}

spec fn has_true_gains(runs: [Reach], picks: [Pick]) -> Bool {
  every i in 0..picks.size {
    every checkpoint in picks[i].gain {
      reaches(runs, picks[i].index, checkpoint)
        and every j in 0..i { not reaches(runs, picks[j].index, checkpoint) }
    }
  }
}

// Returns the runs to keep, in their order. Where either of two would do, the earlier is preferred.
pub fn choose(runs: [Reach]) -> List<Kept> {
  // **Complete.** The kept runs reach every checkpoint that any run does.
  claim every run in runs {
    every checkpoint: Int {
      if run.has(checkpoint) {
        any kept in result { reaches(runs, kept.index, checkpoint) }
      }
    }
  }

  // **Not redundant.** Each kept run reaches a checkpoint that no other kept run does.
  claim has_none_redundant(runs, result)

  drop_redundant(runs, pick_in_order(runs, List.filled_by(runs.size, index => Size(index))))
}

// Picks each run that adds something to those picked before it.
fn pick_in_order(runs: [Reach], order: [Size]) -> List<Pick> {
  claim has_true_gains(runs, result)
  claim every index in order {
    every checkpoint: Int {
      if reaches(runs, index, checkpoint) {
        any pick in result { pick.gain.has(checkpoint) }
      }
    }
  }

  var picks = List<Pick>(), covered = BitSet.new()
  for done, index in order {
    invariant every checkpoint: Int {
      if covered.has(checkpoint) {
        any pick in picks { pick.gain.has(checkpoint) }
      }
    }

    invariant every pick in picks {
      every checkpoint: Int {
        if reaches(runs, pick.index, checkpoint) { covered.has(checkpoint) }
      }
    }

    invariant every earlier in order[..done] {
      every checkpoint: Int {
        if reaches(runs, earlier, checkpoint) { covered.has(checkpoint) }
      }
    }

    var gain = runs[index].unpack()
    gain.remove_all(covered)
    if gain.is_empty() { continue }
    picks.push(Pick { index, gain: gain.list() })
    covered.add_all(gain)
  }

  picks
}

// Goes from the last pick to the first, and drops each one whose gain the later survivors reach.
// No earlier pick reaches any of that gain, so a survivor stays needed whatever happens to them.
fn drop_redundant(runs: [Reach], picks: [Pick]) -> List<Kept> {
  proved require has_true_gains(runs, picks)
  claim has_none_redundant(runs, result)
  claim every pick in picks {
    every checkpoint in pick.gain {
      any kept in result { reaches(runs, kept.index, checkpoint) }
    }
  }

  var survivors = List<Kept>(), covered = BitSet.new()
  for at, pick in reverse picks {
    invariant has_none_redundant(runs, survivors)
    invariant every checkpoint: Int {
      covered.has(checkpoint) == any kept in survivors { reaches(runs, kept.index, checkpoint) }
    }

    invariant every later in picks[at..] {
      every checkpoint in later.gain { covered.has(checkpoint) }
    }

    invariant every kept in survivors {
      every i in 0..at { not reaches(runs, picks[i].index, kept.only) }
    }

    only = pick.gain.first_where(checkpoint => not covered.has(checkpoint)) else continue
    survivors.push(Kept { index: pick.index, only })
    covered.add_all(runs[pick.index].unpack())
  }

  survivors.reversed()
}
