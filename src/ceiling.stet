// Chooses the runs to repeat on a build that has a ceiling. Every checkpoint seen still gets a run
// that counts for it, so a run that costs more is kept where none within the ceiling will do.
part of suite

// SEEDS may be this many times as long as the plain choice, by rule 9 of NOTES.md.
const max_length_ratio = 3

// Why a run may be kept though it's over the ceiling. No run within the ceiling counts for its
// `only`, and there's a checkpoint seen that no quicker run counts for.
spec fn is_needed(state: State, build: BuildId, kept: KeptRun, ceiling: Int) -> Bool {
  not is_counted_within(state, build, kept.only, ceiling)
    and state.runs.row((build, kept.id)) is some(run)
    and any id: RunId, checkpoint: Int {
      state.run_reaches(build, id, checkpoint)
        and not is_counted_within(state, build, checkpoint, run.cost - 1)
    }
}

// Whether a run that costs no more than that counts for the checkpoint.
spec fn is_counted_within(state: State, build: BuildId, checkpoint: Int, cost: Int) -> Bool {
  any id: RunId {
    state.run_counts_for(build, id, checkpoint) and state.run_is_within(build, id, cost)
  }
}

fn list_under_ceiling(pool: Pool, ceiling: Cost) -> List<KeptRun> {
  claim is_complete(pool, result)
  claim has_none_redundant(pool, result)
  claim every kept in result {
    pool.is_within(kept.id, ceiling) or is_needed(pool.state, pool.build, kept, ceiling)
  }

  plain_quick = pool.plain_choice(Scope { ..Scope.whole(), max_cost: ceiling })
  unchanged_list(pool, ceiling, plain_quick) else slow_runs_then_quick(pool, ceiling, plain_quick)
}

// Returns the list that the build has without a ceiling, if it will do under this one too. Here and
// below, `plain_quick` is the plain choice from just the runs within the ceiling.
fn unchanged_list(pool: Pool, ceiling: Cost, plain_quick: [Size]) -> List<KeptRun>? {
  claim if result is some(list) {
    is_complete(pool, list)
      and has_none_redundant(pool, list)
      and every kept in list { pool.is_within(kept.id, ceiling) }
  }

  // It's only worth making if some list is within the ceiling.
  if not pool.is_covered_by(plain_quick) { return none }
  list = list_without_ceiling(pool)

  // Slow runs can mislead that choice, even where none of them ends up in it.
  is_short = list.size <= max_length_ratio * plain_quick.size
  if is_short and are_within(pool, list, ceiling) { list } else { none }
}

fn are_within(pool: Pool, kept: [KeptRun], ceiling: Cost) -> Bool {
  claim result == every it in kept { pool.is_within(it.id, ceiling) }

  for it in kept {
    if pool.saved_run(it.id).cost > ceiling { return false }
  }

  true
}

// The slow runs are chosen first, since they're kept whatever else they reach, and may leave the
// quick ones less to do.
fn slow_runs_then_quick(pool: Pool, ceiling: Cost, plain_quick: [Size]) -> List<KeptRun> {
  claim is_complete(pool, result)
  claim has_none_redundant(pool, result)
  claim every kept in result {
    pool.is_within(kept.id, ceiling) or is_needed(pool.state, pool.build, kept, ceiling)
  }

  prices = prices_of(pool)
  for_slow = Scope { max_cost: prices.highest(), ignored: prices.within(ceiling) }
  slow = refine(pool, for_slow, pool.plain_choice(for_slow))
  for_quick = Scope { max_cost: ceiling, ignored: counted_by(pool, slow) }
  if slow.is_empty() { return refine(pool, for_quick, plain_quick) }
  slow + refine(pool, for_quick, shorter_proposal(pool, for_quick, plain_quick))
}

// A plain choice for just what the slow runs leave is usually the shorter. But without those
// checkpoints it can be led astray, and end up far longer than `plain_quick`, which is what rule 9
// measures the list against.
fn shorter_proposal(pool: Pool, for_quick: Scope, plain_quick: [Size]) -> List<Size> {
  for_the_rest = pool.plain_choice(for_quick)
  if for_the_rest.size <= plain_quick.size { for_the_rest } else { copy plain_quick }
}

// The checkpoints that any of these runs counts for.
fn counted_by(pool: Pool, kept: [KeptRun]) -> BitSet {
  claim every checkpoint: Int {
    result.has(checkpoint) == any it in kept { pool.counts_for(it.id, checkpoint) }
  }

  var counted = BitSet.new()
  for it in kept {
    counted.add_all(pool.saved_run(it.id).counted_checkpoints(pool.assured))
  }

  counted
}

// ## Prices

// A checkpoint's price is the cost of the cheapest run that counts for it.
type Prices { by_checkpoint: List<Cost?> = [] }

spec fn Prices.at(self, checkpoint: Int) -> Cost? { try @by_checkpoint.get(checkpoint) }

fn prices_of(pool: Pool) -> Prices {
  claim every checkpoint: Int {
    if result.at(checkpoint) is some(price) {
      is_counted_within(pool.state, pool.build, checkpoint, price)
    }
  }

  claim every id: RunId, checkpoint: Int {
    if pool.counts_for(id, checkpoint) {
      result.at(checkpoint) is some(price) and not pool.is_within(id, price - 1)
    }
  }

  var prices = Prices {}
  for index, entry in pool.entries {
    invariant every earlier in pool.entries[..index] {
      every checkpoint: Int {
        if pool.counts_for(earlier.id, checkpoint) {
          prices.at(checkpoint) is some(price) and price <= earlier.cost
        }
      }
    }

    prices.offer(entry.cost, pool.counted(index).unpack())
  }

  prices
}

fn Prices.offer(edit self, cost: Cost, checkpoints: BitSet) {
  claim every checkpoint: Int {
    before = (old self).at(checkpoint)
    @at(checkpoint)
      == if checkpoints.has(checkpoint) { min(cost, before else cost) } else { before }
  }

  numbers = checkpoints.list()
  last = numbers.last() else return
  @by_checkpoint.grow_to(last + 1, none)
  for done, number in numbers {
    invariant every checkpoint: Int {
      before = (old self).at(checkpoint)
      @at(checkpoint)
        == if numbers[..done].any(it => it == checkpoint) {
          min(cost, before else cost)
        } else {
          before
        }
    }

    if @by_checkpoint[number] is some(price) and price <= cost { continue }
    @by_checkpoint[number] = cost
  }
}

// The checkpoints that a run within the ceiling counts for.
fn Prices.within(self, ceiling: Cost) -> BitSet {
  claim every checkpoint: Int {
    result.has(checkpoint) == (@at(checkpoint) is some(price) and price <= ceiling)
  }

  var checkpoints = BitSet.new()
  for number, price in @by_checkpoint {
    if price is some(cost) and cost <= ceiling { checkpoints.add(number) }
  }

  checkpoints
}

// Any complete list has a run that costs this much, and none needs one that costs more.
fn Prices.highest(self) -> Cost {
  claim every checkpoint: Int {
    if @at(checkpoint) is some(price) { price <= result }
  }

  claim result == 0 or any checkpoint: Int { @at(checkpoint) == result }

  @by_checkpoint.filter_map(price => price).max() else 0
}
