// The runs to repeat daily. For each checkpoint seen on a build, one of them counts for it.
//
// A list is made in three steps. `greedy` proposes the plain choice, `thrift` swaps in cheaper
// runs, and `cover` keeps those that are needed. With no ceiling, that's done once, for all of the
// runs. src/ceiling.stet does it once for the slow runs, and again for the quick ones.
part ceiling

import bitset { BitSet }
import ./budget { Budget }
import ./cover { KeptRun, has_none_redundant }
import ./pool { Pool, Scope }
import ./run { RunId }
import ./state { State }
import ./terms { BuildId, Checkpoint, Cost }

pub fn choose_seeds(state: State, build: BuildId, budget: Budget) -> List<KeptRun> {
  // **Reliable.** If any run has reached a checkpoint on every report, then so has a kept run.
  claim every id: RunId, checkpoint: Checkpoint {
    if state.run_is_sure_of(build, id, checkpoint) {
      any kept in result { state.run_is_sure_of(build, kept.id, checkpoint) }
    }
  }

  // **Complete.** A kept run reaches each checkpoint that any of the build's runs reached.
  claim every id: RunId, checkpoint: Checkpoint {
    if state.run_reaches(build, id, checkpoint) {
      any kept in result { state.run_reaches(build, kept.id, checkpoint) }
    }
  }

  // **Not redundant.** Each kept run counts for a checkpoint that no other kept run does.
  claim every i in 0..result.size {
    every j in 0..result.size {
      state.run_counts_for(build, result[j].id, result[i].only) == (i == j)
    }
  }

  // **Within the ceiling,** unless the claims above would fail without a run that slow.
  claim if state.ceilings.row(build) is some(limit) {
    every kept in result {
      state.run_is_within(build, kept.id, limit) or is_needed(state, build, kept, limit)
    }
  }

  pool = Pool(state, build, budget)
  var kept = match state.ceilings.get(build) {
    none => list_without_ceiling(pool)
    some(ceiling) => list_under_ceiling(pool, ceiling)
  }

  ranks = ranks_of(pool, kept)
  kept.sort_by(it => ranks[it.id])
  kept
}

// For each checkpoint seen, one of these runs counts for it.
spec fn is_complete(pool: Pool, kept: [KeptRun]) -> Bool {
  every id: RunId, checkpoint: Checkpoint {
    if pool.counts_for(id, checkpoint) {
      any it in kept { pool.counts_for(it.id, checkpoint) }
    }
  }
}

// Each run's place in SEEDS. The order that they were chosen in won't do, since that went by what
// each added to some that have now been dropped, and by just the checkpoints in its scope.
fn ranks_of(pool: Pool, kept: [KeptRun]) -> Map<RunId, Int> {
  ids = Set.of(kept.map(it => it.id))
  indexes = pool.indexes_where(entry => ids.has(entry.id))
  order = pool.greedy_order(indexes, BitSet.new())
  var ranks = Map<RunId, Int>()
  for rank, index in order { ranks[pool.entries[index].id] = rank }

  ranks
}

fn list_without_ceiling(pool: Pool) -> List<KeptRun> {
  claim is_complete(pool, result)
  claim has_none_redundant(pool, result)

  whole = Scope.whole()
  refine(pool, whole, pool.plain_choice(whole))
}

// Turns a plain choice into the runs that are kept for the scope.
fn refine(pool: Pool, scope: Scope, proposed: [Size]) -> List<KeptRun> {
  claim every id: RunId, checkpoint: Checkpoint {
    if scope.has(pool, id, checkpoint) {
      any kept in result { pool.counts_for(kept.id, checkpoint) }
    }
  }

  claim every kept in result { scope.has(pool, kept.id, kept.only) }
  claim has_none_redundant(pool, result)

  cover.keep_needed(pool, scope, pool.cheapen(scope, proposed))
}
