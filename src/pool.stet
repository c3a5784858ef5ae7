// All of one build's runs, with the checkpoints that each counts for. Choosing the seeds goes
// through them many times, so it holds as many as its budget allows, and reads the rest again.
import bitset { BitSet }
import ./budget { Budget }
import ./greedy
import ./reach { Reach }
import ./run { Run, RunId }
import ./state { State }
import ./terms { BuildId, Cost }
import ./thrift

// `counted` is none if it has to be read from the disk.
pub data Entry { id: RunId, cost: Cost, counted: Reach? }

pub type Pool {
  pub readonly state: read State,
  pub readonly build: BuildId,
  pub readonly entries: List<Entry>,
  pub readonly assured: BitSet,  // The checkpoints that some run is sure of.
  budget: Budget,
}
  claim every checkpoint: Int {
    @assured.has(checkpoint) == @state.is_assured(@build, checkpoint)
  }

  // It has each of the build's runs, as it's saved.
  claim every entry in @entries { entry.is_true(@state, @build) }
  claim every id: RunId {
    @state.runs.row((@build, id)) is none or any entry in @entries { entry.id == id }
  }

spec fn Entry.is_true(self, state: State, build: BuildId) -> Bool {
  state.runs.row((build, @id)) is some(run)
    and run.cost == @cost
    and if @counted is some(counted) {
      every checkpoint: Int {
        counted.has(checkpoint) == state.run_counts_for(build, @id, checkpoint)
      }
    }
}

pub spec fn Pool.counts_for(self, id: RunId, checkpoint: Int) -> Bool {
  @state.run_counts_for(@build, id, checkpoint)
}

pub spec fn Pool.is_within(self, id: RunId, cost: Int) -> Bool {
  @state.run_is_within(@build, id, cost)
}

pub fn Pool.new(state: State, build: BuildId, budget: Budget) -> Pool {
  claim identical(result.state, state) and result.build == build

  var pool = read_runs(state, build, budget)
  for index in 0..pool.entries.size {
    if pool.entries[index].counted is not none or not pool.budget.can_hold_runs() { continue }
    counted = pool.counted(index)
    pool.budget.hold_run(counted.bytes_used())
    pool.entries[index].counted = counted
  }

  pool
}

// Reads every run, but holds none that varies. What that counts for isn't known until all the
// others have been read.
fn read_runs(state: State, build: BuildId, take budget: Budget) -> Pool {
  claim identical(result.state, state) and result.build == build

  var entries = List<Entry>(), assured = BitSet.new()
  for row in state.runs.all().under(build) {
    invariant every checkpoint: Int {
      if assured.has(checkpoint) { state.is_assured(build, checkpoint) }
    }

    invariant every id: RunId, checkpoint: Int {
      if state.run_is_sure_of(build, id, checkpoint) {
        assured.has(checkpoint) or _rest.rows_left().has((build, id))
      }
    }

    invariant every entry in entries { entry.is_true(state, build) }
    invariant every id: RunId {
      state.runs.row((build, id)) is none
        or _rest.rows_left().has((build, id))
        or any entry in entries { entry.id == id }
    }

    id = row.key().1
    run = row.value()
    sure = run.sure_checkpoints()
    prove every checkpoint: Int {
      sure.has(checkpoint) == state.run_is_sure_of(build, id, checkpoint)
    }

    assured.add_all(sure)
    is_held = not run.varies and budget.can_hold_runs()
    if is_held { budget.hold_run(run.reached.bytes_used()) }
    entries.push(Entry { id, cost: run.cost, counted: if is_held { run.reached } else { none } })
  }

  Pool { state, build, entries, assured, budget }
}

// The checkpoints that the run at `index` counts for.
pub fn Pool.counted(self, index: Size) -> Reach {
  claim every checkpoint: Int {
    result.has(checkpoint) == @counts_for(@entries[index].id, checkpoint)
  }

  entry = @entries[index]
  if entry.counted is some(counted) { return counted }
  run = @saved_run(entry.id)
  if run.varies { reach.pack(run.counted_checkpoints(@assured)) } else { run.reached }
}

pub fn Pool.saved_run(self, id: RunId) -> Run { @state.saved_run(@build, id) }

// The indexes of the runs that pass the test.
pub fn Pool.indexes_where(self, test: fn(Entry) -> Bool) -> List<Size> {
  List.filled_by(@entries.size, index => Size(index)).filter(index => test(@entries[index]))
}

// Whether the runs at `indexes` count for all that any run does.
pub fn Pool.is_covered_by(self, indexes: [Size]) -> Bool {
  var covered = BitSet.new()
  for index in indexes {
    for checkpoint in @counted(index).list_outside(covered) { covered.add(checkpoint) }
  }

  for index in 0..@entries.size {
    if not @counted(index).is_within(covered) { return false }
  }

  true
}

// ## Scopes

// A choice is among the runs that cost up to `max_cost`, for the checkpoints that aren't ignored.
pub data Scope { max_cost: Int, ignored: BitSet }

pub fn Scope.whole() -> Scope { Scope { max_cost: Int.max_value(), ignored: BitSet.new() } }

pub spec fn Scope.has(self, pool: Pool, id: RunId, checkpoint: Int) -> Bool {
  pool.is_within(id, @max_cost) and pool.counts_for(id, checkpoint) and not @ignored.has(checkpoint)
}

// ## Proposing runs
//
// These work with indexes in the pool. They aren't proved, and no claim rests on them.

pub fn Pool.plain_choice(self, scope: Scope) -> List<Size> {
  @greedy_order(@indexes_in(scope), scope.ignored)
}

pub fn Pool.greedy_order(self, indexes: [Size], covered: BitSet) -> List<Size> {
  greedy.order(indexes, @costs(), copy covered, @budget, index => @counted(index))
}

// `proposed` has to be enough for the scope.
pub fn Pool.cheapen(self, scope: Scope, proposed: [Size]) -> List<Size> {
  thrift.cheapen(proposed, @indexes_in(scope), @costs(), scope.ignored, index => @counted(index))
}

fn Pool.indexes_in(self, scope: Scope) -> List<Size> {
  @indexes_where(entry => entry.cost <= scope.max_cost)
}

fn Pool.costs(self) -> List<Cost> { @entries.map(entry => entry.cost) }
