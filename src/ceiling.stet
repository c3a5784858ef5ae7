// Chooses the runs to repeat on a build that has a ceiling. Every checkpoint seen still gets a run
// that counts for it, so a run that costs more is kept where none within the ceiling will do.
part of suite

// Why a run may be kept though it's over the ceiling. No run within the ceiling counts for its
// `only`, and there's a checkpoint seen that no quicker run counts for.
spec fn is_needed(state: State, build: BuildId, kept: KeptRun, ceiling: Int) -> Bool {
  not is_counted_within(state, build, kept.only, ceiling)
    and state.runs.row((build, kept.id)) is some(run)
    and any id: RunId, checkpoint: Int {
      state.run_reaches(build, id, checkpoint)
        and not is_counted_within(state, build, checkpoint, run.cost - 1)
    }
}

// Whether a run that costs no more than that counts for the checkpoint.
spec fn is_counted_within(state: State, build: BuildId, checkpoint: Int, cost: Int) -> Bool {
  any id: RunId {
    state.run_counts_for(build, id, checkpoint) and state.run_is_within(build, id, cost)
  }
}

// The slow runs are chosen first, since they're kept whatever else they reach, and may leave the
// quick ones less to do. `plain_quick` is the plain choice from the quick runs alone.
fn kept_under(pool: Pool, ceiling: Cost, plain_quick: [Size]) -> List<KeptRun> {
  claim is_complete(pool, result)
  claim has_none_redundant(pool, result)
  claim every kept in result {
    pool.is_within(kept.id, ceiling) or is_needed(pool.state, pool.build, kept, ceiling)
  }

  prices = prices_of(pool)
  for_slow = Scope { max_cost: prices.highest(), ignored: prices.within(ceiling) }
  slow = choose_in(pool, for_slow, pool.plain_choice(for_slow))
  for_quick = Scope { max_cost: ceiling, ignored: counted_by(pool, slow) }
  var proposed = copy plain_quick
  if not slow.is_empty() {
    for_the_rest = pool.plain_choice(for_quick)
    if for_the_rest.size <= proposed.size { proposed = for_the_rest }
  }

  slow + choose_in(pool, for_quick, proposed)
}

// The checkpoints that any of these runs counts for.
fn counted_by(pool: Pool, kept: [KeptRun]) -> BitSet {
  claim every checkpoint: Int {
    result.has(checkpoint) == any it in kept { pool.counts_for(it.id, checkpoint) }
  }

  var counted = BitSet.new()
  for it in kept {
    counted.add_all(pool.saved_run(it.id).counted_checkpoints(pool.assured))
  }

  counted
}

// ## Prices

// A checkpoint's price is the cost of the cheapest run that counts for it.
type Prices { by_checkpoint: List<Cost?> = [] }

spec fn Prices.at(self, checkpoint: Int) -> Cost? { try @by_checkpoint.get(checkpoint) }

fn prices_of(pool: Pool) -> Prices {
  claim every checkpoint: Int {
    if result.at(checkpoint) is some(price) {
      is_counted_within(pool.state, pool.build, checkpoint, price)
    }
  }

  claim every id: RunId, checkpoint: Int {
    if pool.counts_for(id, checkpoint) {
      result.at(checkpoint) is some(price) and not pool.is_within(id, price - 1)
    }
  }

  var prices = Prices {}
  for index, entry in pool.entries {
    invariant every earlier in pool.entries[..index] {
      every checkpoint: Int {
        if pool.counts_for(earlier.id, checkpoint) {
          prices.at(checkpoint) is some(price) and price <= earlier.cost
        }
      }
    }

    prices.offer(entry.cost, pool.counted(index).unpack())
  }

  prices
}

fn Prices.offer(edit self, cost: Cost, checkpoints: BitSet) {
  claim every checkpoint: Int {
    before = (old self).at(checkpoint)
    @at(checkpoint)
      == if checkpoints.has(checkpoint) { min(cost, before else cost) } else { before }
  }

  numbers = checkpoints.list()
  last = numbers.last() else return
  @by_checkpoint.grow_to(last + 1, none)
  for done, number in numbers {
    invariant every checkpoint: Int {
      before = (old self).at(checkpoint)
      @at(checkpoint)
        == if numbers[..done].any(it => it == checkpoint) {
          min(cost, before else cost)
        } else {
          before
        }
    }

    if @by_checkpoint[number] is some(price) and price <= cost { continue }
    @by_checkpoint[number] = cost
  }
}

// The checkpoints that a run within the ceiling counts for.
fn Prices.within(self, ceiling: Cost) -> BitSet {
  claim every checkpoint: Int {
    result.has(checkpoint) == (@at(checkpoint) is some(price) and price <= ceiling)
  }

  var checkpoints = BitSet.new()
  for number, price in @by_checkpoint {
    if price is some(cost) and cost <= ceiling { checkpoints.add(number) }
  }

  checkpoints
}

// Any complete list has a run that costs this much, and none needs one that costs more.
fn Prices.highest(self) -> Cost {
  claim every checkpoint: Int {
    if @at(checkpoint) is some(price) { price <= result }
  }

  claim result == 0 or any checkpoint: Int { @at(checkpoint) == result }

  @by_checkpoint.filter_map(price => price).max() else 0
}
