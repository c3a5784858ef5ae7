// All of one build's runs, with the checkpoints that each counts for. Choosing the seeds goes
// through them many times, so it holds as many as its budget allows, and reads the rest again.
import bitset { BitSet }
import ./budget { Budget }
import ./greedy
import ./reach { Reach }
import ./run { RunId }
import ./state { State }
import ./terms { BuildId, Cost }

// `counted` is none if it has to be read from the disk.
pub data Entry { id: RunId, cost: Cost, counted: Reach? }

// `assured` is the checkpoints that some run is sure of.
pub data Pool { entries: List<Entry>, assured: BitSet, budget: Budget }

spec fn Entry.is_true(self, state: State, build: BuildId) -> Bool {
  state.runs.row((build, @id)) is some(run)
    and run.cost == @cost
    and if @counted is some(counted) {
      every checkpoint: Int {
        counted.has(checkpoint) == state.run_counts_for(build, @id, checkpoint)
      }
    }
}

pub spec fn Pool.is_of(self, state: State, build: BuildId) -> Bool {
  (every checkpoint: Int {
    @assured.has(checkpoint) == state.is_assured(build, checkpoint)
  })
    and (every entry in @entries { entry.is_true(state, build) })
    and every id: RunId {
      state.runs.row((build, id)) is none or any entry in @entries { entry.id == id }
    }
}

pub fn Pool.new(state: State, build: BuildId, budget: Budget) -> Pool {
  claim result.is_of(state, build)

  var pool = read_steady_runs(state, build, budget)
  for index in 0..pool.entries.size {
    if pool.entries[index].counted is not none or not pool.budget.can_hold_runs() { continue }
    counted = pool.counted(state, build, index)
    pool.budget.hold_run(counted.bytes_used())
    pool.entries[index].counted = counted
  }

  pool
}

// What a run that varies counts for isn't known until all the others have been read.
fn read_steady_runs(state: State, build: BuildId, take budget: Budget) -> Pool {
  claim result.is_of(state, build)

  var entries = List<Entry>(), assured = BitSet.new()
  for row in state.runs.all().under(build) {
    invariant every checkpoint: Int {
      if assured.has(checkpoint) { state.is_assured(build, checkpoint) }
    }

    invariant every id: RunId, checkpoint: Int {
      if state.run_is_sure_of(build, id, checkpoint) {
        assured.has(checkpoint) or _rest.rows_left().has((build, id))
      }
    }

    invariant every entry in entries { entry.is_true(state, build) }
    invariant every id: RunId {
      state.runs.row((build, id)) is none
        or _rest.rows_left().has((build, id))
        or any entry in entries { entry.id == id }
    }

    id = row.key().1
    run = row.value()
    sure = run.sure_checkpoints()
    prove every checkpoint: Int {
      sure.has(checkpoint) == state.run_is_sure_of(build, id, checkpoint)
    }

    assured.add_all(sure)
    is_held = not run.varies and budget.can_hold_runs()
    if is_held { budget.hold_run(run.reached.bytes_used()) }
    entries.push(Entry { id, cost: run.cost, counted: if is_held { run.reached } else { none } })
  }

  Pool { entries, assured, budget }
}

// The checkpoints that the run at `index` counts for.
pub fn Pool.counted(self, state: State, build: BuildId, index: Size) -> Reach {
  claim if @is_of(state, build) {
    every checkpoint: Int {
      result.has(checkpoint) == state.run_counts_for(build, @entries[index].id, checkpoint)
    }
  }

  entry = @entries[index]
  if entry.counted is some(counted) { return counted }
  run = state.saved_run(build, entry.id)
  if run.varies { reach.pack(run.counted_checkpoints(@assured)) } else { run.reached }
}

pub fn Pool.costs(self) -> List<Cost> { @entries.map(entry => entry.cost) }

// The indexes of the runs that pass the test.
pub fn Pool.indexes_where(self, test: fn(Entry) -> Bool) -> List<Size> {
  List.filled_by(@entries.size, index => Size(index)).filter(index => test(@entries[index]))
}

// Whether the runs at `indexes` count for all that any run does.
pub fn Pool.is_covered_by(self, state: State, build: BuildId, indexes: [Size]) -> Bool {
  var covered = BitSet.new()
  for index in indexes {
    for checkpoint in @counted(state, build, index).list_outside(covered) {
      covered.add(checkpoint)
    }
  }

  for index in 0..@entries.size {
    if not @counted(state, build, index).is_within(covered) { return false }
  }

  true
}

pub fn Pool.greedy_order(
  self,
  state: State,
  build: BuildId,
  indexes: [Size],
  covered: BitSet,
) -> List<Size> {
  greedy.order(indexes, @costs(), copy covered, @budget, index => @counted(state, build, index))
}
