// The runs to repeat daily. For each checkpoint seen on a build, one of them counts for it.
part ceiling

import bitset { BitSet }
import ./budget { Budget }
import ./cover { KeptRun, has_none_redundant }
import ./pool { Pool, Scope }
import ./run { RunId }
import ./state { State }
import ./terms { BuildId, Checkpoint, Cost }

pub fn kept_runs(state: State, build: BuildId, budget: Budget) -> List<KeptRun> {
  // **Reliable.** If any run has reached a checkpoint on every report, then so has a kept run.
  claim every id: RunId, checkpoint: Checkpoint {
    if state.run_is_sure_of(build, id, checkpoint) {
      any kept in result { state.run_is_sure_of(build, kept.id, checkpoint) }
    }
  }

  // **Complete.** A kept run reaches each checkpoint that any of the build's runs reached.
  claim every id: RunId, checkpoint: Checkpoint {
    if state.run_reaches(build, id, checkpoint) {
      any kept in result { state.run_reaches(build, kept.id, checkpoint) }
    }
  }

  // **Not redundant.** Each kept run counts for a checkpoint that no other kept run does.
  claim every i in 0..result.size {
    every j in 0..result.size {
      state.run_counts_for(build, result[j].id, result[i].only) == (i == j)
    }
  }

  // **Within the ceiling,** unless the claims above would fail without a run that slow.
  claim if state.ceilings.row(build) is some(limit) {
    every kept in result {
      state.run_is_within(build, kept.id, limit) or is_needed(state, build, kept, limit)
    }
  }

  pool = Pool(state, build, budget)
  var kept = choose_runs(pool)
  ranks = ranks_of(pool, kept)
  kept.sort_by(it => ranks[it.id])
  kept
}

// For each checkpoint seen, one of these runs counts for it.
spec fn is_complete(pool: Pool, kept: [KeptRun]) -> Bool {
  every id: RunId, checkpoint: Checkpoint {
    if pool.counts_for(id, checkpoint) {
      any it in kept { pool.counts_for(it.id, checkpoint) }
    }
  }
}

// Each run's place in SEEDS. The order that they were chosen in won't do, since that went by what
// each added to some that have now been dropped, and by just the checkpoints in its scope.
fn ranks_of(pool: Pool, kept: [KeptRun]) -> Map<RunId, Int> {
  ids = Set.of(kept.map(it => it.id))
  indexes = pool.indexes_where(entry => ids.has(entry.id))
  order = pool.greedy_order(indexes, BitSet.new())
  var ranks = Map<RunId, Int>()
  for rank, index in order { ranks[pool.entries[index].id] = rank }

  ranks
}

// ## Choosing

fn choose_runs(pool: Pool) -> List<KeptRun> {
  claim is_complete(pool, result)
  claim has_none_redundant(pool, result)
  claim if pool.state.ceilings.row(pool.build) is some(limit) {
    every kept in result {
      pool.is_within(kept.id, limit) or is_needed(pool.state, pool.build, kept, limit)
    }
  }

  ceiling = pool.state.ceilings.get(pool.build) else return usual_runs(pool)
  plain_quick = pool.plain_choice(Scope { ..Scope.whole(), max_cost: ceiling })

  // The usual list is only worth making if some list is within the ceiling.
  if pool.is_covered_by(plain_quick) {
    usual = usual_runs(pool)

    // Slow runs can mislead the usual choice, even where none of them ends up in it.
    is_short = usual.size <= 3 * plain_quick.size
    if is_short and are_within(pool, usual, ceiling) { return usual }
  }

  kept_under(pool, ceiling, plain_quick)
}

// The runs that are kept if there's no ceiling.
fn usual_runs(pool: Pool) -> List<KeptRun> {
  claim is_complete(pool, result)
  claim has_none_redundant(pool, result)

  whole = Scope.whole()
  choose_in(pool, whole, pool.plain_choice(whole))
}

fn are_within(pool: Pool, kept: [KeptRun], ceiling: Cost) -> Bool {
  claim result == every it in kept { pool.is_within(it.id, ceiling) }

  for it in kept {
    if pool.saved_run(it.id).cost > ceiling { return false }
  }

  true
}

// `proposed` is the indexes of some runs that are enough for the scope.
fn choose_in(pool: Pool, scope: Scope, proposed: [Size]) -> List<KeptRun> {
  claim every id: RunId, checkpoint: Checkpoint {
    if scope.has(pool, id, checkpoint) {
      any kept in result { pool.counts_for(kept.id, checkpoint) }
    }
  }

  claim every kept in result { scope.has(pool, kept.id, kept.only) }
  claim has_none_redundant(pool, result)

  cover.keep_needed(pool, scope, pool.cheapen(scope, proposed))
}
