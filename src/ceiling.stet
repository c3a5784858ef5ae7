// Chooses the runs to repeat on a build that has a ceiling. Every checkpoint seen still gets a run
// that counts for it, so a run that costs more is kept where none within the ceiling will do.
part of suite

// Why a run may be kept though it's over the ceiling. No run within the ceiling counts for its
// `only`, and there's a checkpoint seen that no quicker run counts for.
spec fn is_needed(state: State, build: BuildId, kept: KeptRun, ceiling: Int) -> Bool {
  not is_counted_within(state, build, kept.only, ceiling)
    and state.runs.row((build, kept.id)) is some(run)
    and any id: RunId, checkpoint: Int {
      state.run_reaches(build, id, checkpoint)
        and not is_counted_within(state, build, checkpoint, run.cost - 1)
    }
}

// Whether a run that costs no more than that counts for the checkpoint.
spec fn is_counted_within(state: State, build: BuildId, checkpoint: Int, cost: Int) -> Bool {
  any id: RunId {
    state.run_counts_for(build, id, checkpoint) and state.run_is_within(build, id, cost)
  }
}

// The slow runs are chosen first, since they're kept whatever else they reach, and may leave the
// quick ones less to do. `plain_quick` is the plain choice from the quick runs alone.
fn kept_under(
  state: State,
  build: BuildId,
  pool: Pool,
  ceiling: Cost,
  plain_quick: [Size],
) -> List<KeptRun> {
  proved require pool.is_of(state, build)
  claim is_complete(state, build, result)
  claim has_none_redundant(state, build, result)
  claim every kept in result {
    state.run_is_within(build, kept.id, ceiling) or is_needed(state, build, kept, ceiling)
  }

  prices = prices_of(state, build, pool)
  for_slow = Scope { max_cost: prices.highest(), ignored: prices.within(ceiling) }
  slow = choose_in(state, build, pool, for_slow, plain_choice(state, build, pool, for_slow))
  for_quick = Scope { max_cost: ceiling, ignored: counted_by(state, build, pool, slow) }
  var proposed = copy plain_quick
  if not slow.is_empty() {
    for_the_rest = plain_choice(state, build, pool, for_quick)
    if for_the_rest.size <= proposed.size { proposed = for_the_rest }
  }

  slow + choose_in(state, build, pool, for_quick, proposed)
}

// The checkpoints that any of these runs counts for.
fn counted_by(state: State, build: BuildId, pool: Pool, kept: [KeptRun]) -> BitSet {
  proved require pool.is_of(state, build)
  claim every checkpoint: Int {
    result.has(checkpoint) == any it in kept { state.run_counts_for(build, it.id, checkpoint) }
  }

  var counted = BitSet.new()
  for it in kept {
    counted.add_all(state.saved_run(build, it.id).counted_checkpoints(pool.assured))
  }

  counted
}

// ## Prices

// A checkpoint's price is the cost of the cheapest run that counts for it.
type Prices { by_checkpoint: List<Cost?> = [] }

spec fn Prices.at(self, checkpoint: Int) -> Cost? { try @by_checkpoint.get(checkpoint) }

fn prices_of(state: State, build: BuildId, pool: Pool) -> Prices {
  proved require pool.is_of(state, build)
  claim every checkpoint: Int {
    if result.at(checkpoint) is some(price) { is_counted_within(state, build, checkpoint, price) }
  }

  claim every id: RunId, checkpoint: Int {
    if state.run_counts_for(build, id, checkpoint) {
      result.at(checkpoint) is some(price) and not state.run_is_within(build, id, price - 1)
    }
  }

  var prices = Prices {}
  for index, entry in pool.entries {
    invariant every earlier in pool.entries[..index] {
      every checkpoint: Int {
        if state.run_counts_for(build, earlier.id, checkpoint) {
          prices.at(checkpoint) is some(price) and price <= earlier.cost
        }
      }
    }

    prices.offer(entry.cost, pool.counted(state, build, index).unpack())
  }

  prices
}

fn Prices.offer(edit self, cost: Cost, checkpoints: BitSet) {
  claim every checkpoint: Int {
    before = (old self).at(checkpoint)
    @at(checkpoint)
      == if checkpoints.has(checkpoint) { min(cost, before else cost) } else { before }
  }

  numbers = checkpoints.list()
  last = numbers.last() else return
  @by_checkpoint.grow_to(last + 1, none)
  for done, number in numbers {
    invariant every checkpoint: Int {
      before = (old self).at(checkpoint)
      @at(checkpoint)
        == if numbers[..done].any(it => it == checkpoint) {
          min(cost, before else cost)
        } else {
          before
        }
    }

    if @by_checkpoint[number] is some(price) and price <= cost { continue }
    @by_checkpoint[number] = cost
  }
}

// The checkpoints that a run within the ceiling counts for.
fn Prices.within(self, ceiling: Cost) -> BitSet {
  claim every checkpoint: Int {
    result.has(checkpoint) == (@at(checkpoint) is some(price) and price <= ceiling)
  }

  var checkpoints = BitSet.new()
  for number, price in @by_checkpoint {
    if price is some(cost) and cost <= ceiling { checkpoints.add(number) }
  }

  checkpoints
}

// Any complete list has a run that costs this much, and none needs one that costs more.
fn Prices.highest(self) -> Cost {
  claim every checkpoint: Int {
    if @at(checkpoint) is some(price) { price <= result }
  }

  claim result == 0 or any checkpoint: Int { @at(checkpoint) == result }

  @by_checkpoint.filter_map(price => price).max() else 0
}
