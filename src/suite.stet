// The runs to repeat daily. For each checkpoint seen on a build, one of them counts for it.
part ceiling

import bitset { BitSet }
import ./cover
import ./reach { Reach }
import ./run { Run, RunId }
import ./shortlist { Draft }
import ./state { State }
import ./terms { BuildId, Checkpoint, Cost }

// `only` is a checkpoint that this run counts for, and no other run in the suite does.
pub data KeptRun { id: RunId, only: Size }

pub fn kept_runs(state: State, build: BuildId) -> List<KeptRun> {
  // **Reliable.** If any run has reached a checkpoint on every report, then so has a kept run.
  claim if state.has_full_shortlist(build) {
    every id: RunId, checkpoint: Checkpoint {
      if state.run_is_sure_of(build, id, checkpoint) {
        any kept in result { state.run_is_sure_of(build, kept.id, checkpoint) }
      }
    }
  }

  // **Complete.** A kept run reaches each checkpoint that any of the build's runs reached.
  claim if state.has_full_shortlist(build) {
    every id: RunId, checkpoint: Checkpoint {
      if state.run_reaches(build, id, checkpoint) {
        any kept in result { state.run_reaches(build, kept.id, checkpoint) }
      }
    }
  }

  // **Not redundant.** Each kept run counts for a checkpoint that no other kept run does.
  claim every i in 0..result.size {
    every j in 0..result.size {
      state.run_counts_for(build, result[j].id, result[i].only) == (i == j)
    }
  }

  // **Within the ceiling,** unless the claims above would fail without a run that slow.
  claim if state.ceilings.row(build) is some(limit) {
    every kept in result {
      state.run_is_within(build, kept.id, limit) or is_needed(state, build, kept, limit)
    }
  }

  usual = usual_runs(state, build)
  ceiling = state.ceilings.get(build) else return usual
  if usual.all(kept => saved_run(state, build, kept.id).cost <= ceiling) { return usual }
  kept_under(state, build, ceiling)
}

// For each checkpoint seen, one of these runs counts for it.
spec fn is_complete(state: State, build: BuildId, kept: [KeptRun]) -> Bool {
  every id: RunId, checkpoint: Checkpoint {
    if state.run_counts_for(build, id, checkpoint) {
      any it in kept { state.run_counts_for(build, it.id, checkpoint) }
    }
  }
}

spec fn has_none_redundant(state: State, build: BuildId, kept: [KeptRun]) -> Bool {
  every i in 0..kept.size {
    every j in 0..kept.size {
      state.run_counts_for(build, kept[j].id, kept[i].only) == (i == j)
    }
  }
}

// The runs that are kept if there's no ceiling.
fn usual_runs(state: State, build: BuildId) -> List<KeptRun> {
  claim if state.has_full_shortlist(build) { is_complete(state, build, result) }
  claim has_none_redundant(state, build, result)

  candidates = from_saved_shortlist(state, build)
    else from_all_runs(state, build, assured_checkpoints(state, build), Scope.whole())
  candidates.choose()
}

// A choice is among the runs that cost up to `max_cost`, for the checkpoints that aren't ignored.
data Scope { max_cost: Int, ignored: BitSet }

fn Scope.whole() -> Scope { Scope { max_cost: Int.max_value(), ignored: BitSet.new() } }

spec fn Scope.has(self, state: State, build: BuildId, id: RunId, checkpoint: Int) -> Bool {
  state.run_is_within(build, id, @max_cost)
    and state.run_counts_for(build, id, checkpoint)
    and not @ignored.has(checkpoint)
}

fn Scope.counted_checkpoints(self, run: Run, assured: BitSet) -> BitSet {
  if run.cost > @max_cost { return BitSet.new() }
  var counted = run.counted_checkpoints(assured)
  counted.remove_all(@ignored)
  counted
}

// The runs to choose from, and the checkpoints that each counts for.
data Candidates { ids: List<RunId>, counted: List<Reach> }

fn Candidates.choose(self) -> List<KeptRun> {
  cover.choose(@counted).map(kept => KeptRun { id: @ids[kept.index], only: kept.only })
}

// Each has just what it counts for, of the scope's checkpoints.
spec fn Candidates.are_true(self, state: State, build: BuildId, scope: Scope) -> Bool {
  @counted.size == @ids.size and every i in 0..@ids.size {
    every checkpoint: Int {
      @counted[i].has(checkpoint) == scope.has(state, build, @ids[i], checkpoint)
    }
  }
}

// One of them counts for each checkpoint that any of the scope's runs does.
spec fn Candidates.are_enough(self, state: State, build: BuildId, scope: Scope) -> Bool {
  every id: RunId, checkpoint: Checkpoint {
    if scope.has(state, build, id, checkpoint) {
      any candidate in @ids { scope.has(state, build, candidate, checkpoint) }
    }
  }
}

// The saved shortlist goes by all that runs ever reached, so it will only do if none on it varies.
// Then every checkpoint's leader is sure of it.
fn from_saved_shortlist(state: State, build: BuildId) -> Candidates? {
  claim if result is some(candidates) {
    candidates.are_true(state, build, Scope.whole())
      and if state.has_full_shortlist(build) { candidates.are_enough(state, build, Scope.whole()) }
  }

  ids = shortlisted_runs(state, build)
  var counted = List<Reach>()
  for done, id in ids {
    invariant Candidates { ids: ids[..done], counted }.are_true(state, build, Scope.whole())

    run = saved_run(state, build, id)
    if run.varies { return none }
    counted.push(run.reached)
  }

  Candidates { ids, counted }
}

fn shortlisted_runs(state: State, build: BuildId) -> List<RunId> {
  claim every checkpoint: Checkpoint {
    if state.shortlist.leaders.row((build, checkpoint)) is some(leader) { result.has(leader.run) }
  }

  shortlist.cheapest_first(
    state.shortlist.leaders.all().under(build).values(),
    state.shortlist.specialists.all().under(build).values(),
  )
}

// Any run may have to take over from one that varies or is over the ceiling. Searching here, and
// not as the repeat or the ceiling is saved, keeps other reports from waiting for it.
fn from_all_runs(state: State, build: BuildId, assured: BitSet, scope: Scope) -> Candidates {
  proved require are_assured(state, build, assured)
  claim result.are_true(state, build, scope) and result.are_enough(state, build, scope)

  ids = draft_shortlist(state, build, assured, scope).runs()
  var counted = List<Reach>()
  for done, id in ids {
    invariant Candidates { ids: ids[..done], counted }.are_true(state, build, scope)

    counted.push(reach.pack(scope.counted_checkpoints(saved_run(state, build, id), assured)))
  }

  Candidates { ids, counted }
}

spec fn are_assured(state: State, build: BuildId, checkpoints: BitSet) -> Bool {
  every checkpoint: Int {
    checkpoints.has(checkpoint) == state.is_assured(build, checkpoint)
  }
}

// The checkpoints that some run is sure of.
fn assured_checkpoints(state: State, build: BuildId) -> BitSet {
  claim are_assured(state, build, result)

  var assured = BitSet.new()
  for row in state.runs.all().under(build) {
    invariant every checkpoint: Int {
      if assured.has(checkpoint) { state.is_assured(build, checkpoint) }
    }

    invariant every id: RunId, checkpoint: Int {
      if state.run_is_sure_of(build, id, checkpoint) {
        assured.has(checkpoint) or _rest.rows_left().has((build, id))
      }
    }

    sure = row.value().sure_checkpoints()
    spec id = row.key().1
    prove every checkpoint: Int {
      sure.has(checkpoint) == state.run_is_sure_of(build, id, checkpoint)
    }

    assured.add_all(sure)
  }

  assured
}

// Offers each run in the scope with just the checkpoints that it counts for.
fn draft_shortlist(state: State, build: BuildId, assured: BitSet, scope: Scope) -> Draft {
  proved require are_assured(state, build, assured)
  claim every checkpoint: Int {
    match result.leader(checkpoint) {
      some(leader) => scope.has(state, build, leader, checkpoint)
      none => every id: RunId { not scope.has(state, build, id, checkpoint) }
    }
  }

  var draft = Draft()
  for row in state.runs.all().under(build) {
    invariant every checkpoint: Int {
      if draft.leader(checkpoint) is some(leader) { scope.has(state, build, leader, checkpoint) }
    }

    invariant every id: RunId, checkpoint: Int {
      if scope.has(state, build, id, checkpoint) {
        draft.leader(checkpoint) is not none or _rest.rows_left().has((build, id))
      }
    }

    run = row.value()
    draft.offer(row.key().1, run.cost, scope.counted_checkpoints(run, assured))
  }

  draft
}

pub fn saved_run(state: State, build: BuildId, id: RunId) -> Run {
  state.runs.get((build, id)) else panic("a shortlisted run is a recorded one")
}
