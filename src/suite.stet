// The runs to repeat daily. For each checkpoint seen on a build, one of them counts for it.
part ceiling

import bitset { BitSet }
import ./budget { Budget }
import ./cover
import ./pool { Pool }
import ./reach { Reach }
import ./run { RunId }
import ./state { State }
import ./terms { BuildId, Checkpoint, Cost }
import ./thrift

// `only` is a checkpoint that this run counts for, and no other run in the suite does.
pub data KeptRun { id: RunId, only: Size }

pub fn kept_runs(state: State, build: BuildId, budget: Budget) -> List<KeptRun> {
  // **Reliable.** If any run has reached a checkpoint on every report, then so has a kept run.
  claim every id: RunId, checkpoint: Checkpoint {
    if state.run_is_sure_of(build, id, checkpoint) {
      any kept in result { state.run_is_sure_of(build, kept.id, checkpoint) }
    }
  }

  // **Complete.** A kept run reaches each checkpoint that any of the build's runs reached.
  claim every id: RunId, checkpoint: Checkpoint {
    if state.run_reaches(build, id, checkpoint) {
      any kept in result { state.run_reaches(build, kept.id, checkpoint) }
    }
  }

  // **Not redundant.** Each kept run counts for a checkpoint that no other kept run does.
  claim every i in 0..result.size {
    every j in 0..result.size {
      state.run_counts_for(build, result[j].id, result[i].only) == (i == j)
    }
  }

  // **Within the ceiling,** unless the claims above would fail without a run that slow.
  claim if state.ceilings.row(build) is some(limit) {
    every kept in result {
      state.run_is_within(build, kept.id, limit) or is_needed(state, build, kept, limit)
    }
  }

  pool = Pool(state, build, budget)
  var kept = choose_runs(state, build, pool)
  ranks = ranks_of(state, build, pool, kept)
  kept.sort_by(it => ranks[it.id])
  kept
}

// For each checkpoint seen, one of these runs counts for it.
spec fn is_complete(state: State, build: BuildId, kept: [KeptRun]) -> Bool {
  every id: RunId, checkpoint: Checkpoint {
    if state.run_counts_for(build, id, checkpoint) {
      any it in kept { state.run_counts_for(build, it.id, checkpoint) }
    }
  }
}

spec fn has_none_redundant(state: State, build: BuildId, kept: [KeptRun]) -> Bool {
  every i in 0..kept.size {
    every j in 0..kept.size {
      state.run_counts_for(build, kept[j].id, kept[i].only) == (i == j)
    }
  }
}

// Each run's place in SEEDS. The order that they were chosen in won't do, since that went by what
// each added to some that have now been dropped, and by just the checkpoints in its scope.
fn ranks_of(state: State, build: BuildId, pool: Pool, kept: [KeptRun]) -> Map<RunId, Int> {
  ids = Set.of(kept.map(it => it.id))
  indexes = pool.indexes_where(entry => ids.has(entry.id))
  order = pool.greedy_order(state, build, indexes, BitSet.new())
  var ranks = Map<RunId, Int>()
  for rank, index in order { ranks[pool.entries[index].id] = rank }

  ranks
}

// ## Choosing

fn choose_runs(state: State, build: BuildId, pool: Pool) -> List<KeptRun> {
  proved require pool.is_of(state, build)
  claim is_complete(state, build, result)
  claim has_none_redundant(state, build, result)
  claim if state.ceilings.row(build) is some(limit) {
    every kept in result {
      state.run_is_within(build, kept.id, limit) or is_needed(state, build, kept, limit)
    }
  }

  ceiling = state.ceilings.get(build) else return usual_runs(state, build, pool)
  plain_quick = plain_choice(state, build, pool, Scope { ..Scope.whole(), max_cost: ceiling })

  // The usual list is only worth making if some list is within the ceiling.
  if pool.is_covered_by(state, build, plain_quick) {
    usual = usual_runs(state, build, pool)

    // Slow runs can mislead the usual choice, even where none of them ends up in it.
    is_short = usual.size <= 3 * plain_quick.size
    if is_short and are_within(state, build, usual, ceiling) { return usual }
  }

  kept_under(state, build, pool, ceiling, plain_quick)
}

// The runs that are kept if there's no ceiling.
fn usual_runs(state: State, build: BuildId, pool: Pool) -> List<KeptRun> {
  proved require pool.is_of(state, build)
  claim is_complete(state, build, result)
  claim has_none_redundant(state, build, result)

  whole = Scope.whole()
  choose_in(state, build, pool, whole, plain_choice(state, build, pool, whole))
}

fn are_within(state: State, build: BuildId, kept: [KeptRun], ceiling: Cost) -> Bool {
  claim result == every it in kept { state.run_is_within(build, it.id, ceiling) }

  for it in kept {
    if state.saved_run(build, it.id).cost > ceiling { return false }
  }

  true
}

// A choice is among the runs that cost up to `max_cost`, for the checkpoints that aren't ignored.
data Scope { max_cost: Int, ignored: BitSet }

fn Scope.whole() -> Scope { Scope { max_cost: Int.max_value(), ignored: BitSet.new() } }

spec fn Scope.has(self, state: State, build: BuildId, id: RunId, checkpoint: Int) -> Bool {
  state.run_is_within(build, id, @max_cost)
    and state.run_counts_for(build, id, checkpoint)
    and not @ignored.has(checkpoint)
}

// `proposed` is the indexes of some runs that are enough for the scope.
fn choose_in(
  state: State,
  build: BuildId,
  pool: Pool,
  scope: Scope,
  proposed: [Size],
) -> List<KeptRun> {
  proved require pool.is_of(state, build)
  claim every id: RunId, checkpoint: Checkpoint {
    if scope.has(state, build, id, checkpoint) {
      any kept in result { state.run_counts_for(build, kept.id, checkpoint) }
    }
  }

  claim every kept in result { scope.has(state, build, kept.id, kept.only) }
  claim has_none_redundant(state, build, result)

  indexes = pool.indexes_where(entry => entry.cost <= scope.max_cost)
  cheaper = thrift.cheapen(proposed, indexes, pool.costs(), scope.ignored, index => {
    pool.counted(state, build, index)
  })

  candidates_in(state, build, pool, scope, cheaper).choose()
}

// Returns indexes in the pool.
fn plain_choice(state: State, build: BuildId, pool: Pool, scope: Scope) -> List<Size> {
  indexes = pool.indexes_where(entry => entry.cost <= scope.max_cost)
  pool.greedy_order(state, build, indexes, scope.ignored)
}

// The runs to choose from, and the checkpoints that each counts for.
data Candidates { ids: List<RunId>, counted: List<Reach> }

fn Candidates.choose(self) -> List<KeptRun> {
  cover.choose(@counted).map(kept => KeptRun { id: @ids[kept.index], only: kept.only })
}

// Each has just what it counts for, of the scope's checkpoints.
spec fn Candidates.are_true(self, state: State, build: BuildId, scope: Scope) -> Bool {
  @counted.size == @ids.size and every i in 0..@ids.size {
    every checkpoint: Int {
      @counted[i].has(checkpoint) == scope.has(state, build, @ids[i], checkpoint)
    }
  }
}

// One of them counts for each checkpoint that any of the scope's runs does.
spec fn Candidates.are_enough(self, state: State, build: BuildId, scope: Scope) -> Bool {
  every id: RunId, checkpoint: Checkpoint {
    if scope.has(state, build, id, checkpoint) {
      any candidate in @ids { scope.has(state, build, candidate, checkpoint) }
    }
  }
}

// The search only proposes some runs. All of the runs are tried after those, so the claims don't
// rest on it.
fn candidates_in(
  state: State,
  build: BuildId,
  pool: Pool,
  scope: Scope,
  proposed: [Size],
) -> Candidates {
  proved require pool.is_of(state, build)
  claim result.are_true(state, build, scope) and result.are_enough(state, build, scope)

  order = proposed + List.filled_by(pool.entries.size, index => Size(index))
  var ids = List<RunId>(), counted = List<Reach>(), covered = copy scope.ignored
  for done, index in order {
    invariant every checkpoint: Int {
      if covered.has(checkpoint) {
        scope.ignored.has(checkpoint) or any id in ids { scope.has(state, build, id, checkpoint) }
      }
    }

    invariant every earlier in order[..done] {
      earlier < pool.entries.size and every checkpoint: Int {
        if scope.has(state, build, pool.entries[earlier].id, checkpoint) { covered.has(checkpoint) }
      }
    }

    entry = pool.entries[index]
    if entry.cost > scope.max_cost { continue }
    own = pool.counted(state, build, index)
    if own.is_within(covered) { continue }
    var in_scope = own.unpack()
    in_scope.remove_all(scope.ignored)
    covered.add_all(in_scope)
    ids.push(entry.id)
    counted.push(reach.pack(in_scope))
  }

  Candidates { ids, counted }
}
