// The proved step of a choice, which decides what's kept. The steps before it only propose runs.
import bitset { BitSet }
import ./pool { Pool, Scope }
import ./reach { Reach }
import ./run { RunId }
import ./terms { Checkpoint }

// `only` is a checkpoint that this run counts for, and no other kept run does.
pub data KeptRun { id: RunId, only: Size }

// `counted` is the scope's checkpoints that the run counts for, and `gain` is those of them that no
// earlier pick does.
data Pick { id: RunId, counted: Reach, gain: List<Size> }

pub spec fn has_none_redundant(pool: Pool, kept: [KeptRun]) -> Bool {
  every i in 0..kept.size {
    every j in 0..kept.size { pool.counts_for(kept[j].id, kept[i].only) == (i == j) }
  }
}

spec fn are_true(pool: Pool, scope: Scope, picks: [Pick]) -> Bool {
  (every pick in picks {
    pool.is_within(pick.id, scope.max_cost) and every checkpoint: Int {
      pick.counted.has(checkpoint) == scope.has(pool, pick.id, checkpoint)
    }
  })
    and every i in 0..picks.size {
      every checkpoint in picks[i].gain {
        picks[i].counted.has(checkpoint)
          and every j in 0..i { not picks[j].counted.has(checkpoint) }
      }
    }
}

// Keeps just enough runs for the scope, and prefers those that are proposed, in their order. All of
// the runs are tried after those, so the claims don't rest on the proposal.
pub fn keep_needed(pool: Pool, scope: Scope, proposed: [Size]) -> List<KeptRun> {
  // **Complete.** The kept runs count for every checkpoint that any of the scope's runs does.
  claim every id: RunId, checkpoint: Checkpoint {
    if scope.has(pool, id, checkpoint) {
      any kept in result { pool.counts_for(kept.id, checkpoint) }
    }
  }

  // **Not redundant.** Each counts for one of the scope's checkpoints that no other kept run does.
  claim every kept in result { scope.has(pool, kept.id, kept.only) }
  claim has_none_redundant(pool, result)

  order = proposed + List.filled_by(pool.entries.size, index => Size(index))
  drop_redundant(pool, scope, pick_in_order(pool, scope, order))
}

// Picks each run that adds something to those picked before it.
fn pick_in_order(pool: Pool, scope: Scope, order: [Size]) -> List<Pick> {
  claim are_true(pool, scope, result)
  claim every index in order {
    index < pool.entries.size and every checkpoint: Int {
      if scope.has(pool, pool.entries[index].id, checkpoint) {
        any pick in result { pick.gain.has(checkpoint) }
      }
    }
  }

  var picks = List<Pick>(), covered = copy scope.ignored
  for done, index in order {
    invariant every checkpoint: Int {
      if covered.has(checkpoint) {
        scope.ignored.has(checkpoint) or any pick in picks { pick.gain.has(checkpoint) }
      }
    }

    invariant every pick in picks {
      every checkpoint: Int {
        if pick.counted.has(checkpoint) { covered.has(checkpoint) }
      }
    }

    invariant every earlier in order[..done] {
      earlier < pool.entries.size and every checkpoint: Int {
        if scope.has(pool, pool.entries[earlier].id, checkpoint) { covered.has(checkpoint) }
      }
    }

    entry = pool.entries[index]
    if entry.cost > scope.max_cost { continue }
    own = pool.counted(index)
    if own.is_within(covered) { continue }

    var in_scope = own.unpack()
    in_scope.remove_all(scope.ignored)
    var gain = copy in_scope
    gain.remove_all(covered)
    picks.push(Pick { id: entry.id, counted: reach.pack(in_scope), gain: gain.list() })
    covered.add_all(gain)
  }

  picks
}

// Goes from the last pick to the first, and drops each one whose gain the later survivors count
// for. No earlier pick counts for any of that gain, so a survivor stays needed whatever happens to
// them.
fn drop_redundant(pool: Pool, scope: Scope, picks: [Pick]) -> List<KeptRun> {
  proved require are_true(pool, scope, picks)
  claim has_none_redundant(pool, result)
  claim every kept in result { scope.has(pool, kept.id, kept.only) }
  claim every pick in picks {
    every checkpoint in pick.gain {
      any kept in result { pool.counts_for(kept.id, checkpoint) }
    }
  }

  var survivors = List<KeptRun>(), covered = BitSet.new()
  for at, pick in reverse picks {
    invariant has_none_redundant(pool, survivors)
    invariant every kept in survivors { scope.has(pool, kept.id, kept.only) }
    invariant every checkpoint: Int {
      covered.has(checkpoint) == any kept in survivors { scope.has(pool, kept.id, checkpoint) }
    }

    invariant every later in picks[at..] {
      every checkpoint in later.gain { covered.has(checkpoint) }
    }

    invariant every kept in survivors {
      every i in 0..at { not picks[i].counted.has(kept.only) }
    }

    only = pick.gain.first_where(checkpoint => not covered.has(checkpoint)) else continue
    survivors.push(KeptRun { id: pick.id, only })
    covered.add_all(pick.counted.unpack())
  }

  survivors.reversed()
}
