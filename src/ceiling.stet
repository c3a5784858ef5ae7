// Chooses the runs to repeat on a build that has a ceiling. Every checkpoint seen still gets a run
// that counts for it, so a run that costs more is kept where none within the ceiling will do.
part of suite

// The slow runs are chosen first, since they're kept whatever else they reach, and may leave the
// quick ones less to do.
fn kept_under(state: State, build: BuildId, ceiling: Cost) -> List<KeptRun> {
  assured = assured_checkpoints(state, build)
  prices = prices_of(state, build, assured)
  for_slow = Scope { max_cost: prices.highest(), ignored: prices.within(ceiling) }
  slow = from_all_runs(state, build, assured, for_slow).choose()
  for_quick = Scope { max_cost: ceiling, ignored: counted_by(state, build, assured, slow) }
  quick = from_all_runs(state, build, assured, for_quick).choose()

  var kept = slow + quick
  ranks = ranks_of(state, build, assured, kept)
  kept.sort_by(it => ranks[it.id])
  kept
}

// The checkpoints that any of these runs counts for.
fn counted_by(state: State, build: BuildId, assured: BitSet, kept: [KeptRun]) -> BitSet {
  var counted = BitSet.new()
  for it in kept {
    counted.add_all(saved_run(state, build, it.id).counted_checkpoints(assured))
  }

  counted
}

// Each run's place in SEEDS, which goes by all that it counts for, and then by its cost.
fn ranks_of(state: State, build: BuildId, assured: BitSet, kept: [KeptRun]) -> Map<RunId, Int> {
  ids = kept.map(it => (saved_run(state, build, it.id).cost, it.id)).sorted().map(run => run.1)
  counted = ids.map(id => reach.pack(saved_run(state, build, id).counted_checkpoints(assured)))
  var ranks = Map<RunId, Int>()
  for rank, index in cover.greedy_order(counted, List.filled_by(ids.size, index => Size(index))) {
    ranks[ids[index]] = rank
  }

  ranks
}

// ## Prices

// A checkpoint's price is the cost of the cheapest run that counts for it.
type Prices { by_checkpoint: List<Cost?> = [] }

fn prices_of(state: State, build: BuildId, assured: BitSet) -> Prices {
  var prices = Prices {}
  for row in state.runs.all().under(build) {
    run = row.value()
    prices.offer(run.cost, run.counted_checkpoints(assured))
  }

  prices
}

fn Prices.offer(edit self, cost: Cost, checkpoints: BitSet) {
  numbers = checkpoints.list()
  last = numbers.last() else return
  @by_checkpoint.grow_to(last + 1, none)
  for number in numbers {
    if @by_checkpoint[number] is some(price) and price <= cost { continue }
    @by_checkpoint[number] = cost
  }
}

// The checkpoints that a run within the ceiling counts for.
fn Prices.within(self, ceiling: Cost) -> BitSet {
  var checkpoints = BitSet.new()
  for number, price in @by_checkpoint {
    if price is some(cost) and cost <= ceiling { checkpoints.add(number) }
  }

  checkpoints
}

// Any complete list has a run that costs this much, and none needs one that costs more.
fn Prices.highest(self) -> Cost { @by_checkpoint.filter_map(price => price).max() else 0 }
