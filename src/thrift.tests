import random

fn union_of(runs: [BitSet], indexes: [Size], ignored: BitSet) -> BitSet {
  var all = copy ignored
  for index in indexes { all.add_all(runs[index]) }

  all
}

// Leaves out each run that the rest can do without, starting with the last.
fn without_redundant(runs: [BitSet], indexes: [Size], ignored: BitSet) -> List<Size> {
  var kept = copy indexes
  for index in reverse indexes {
    others = kept.filter(other => other != index)
    if union_of(runs, others, ignored).has_all(runs[index]) { kept = others }
  }

  kept
}

// The runs are small and many, so that swaps often get in each other's way.
test "the list loses nothing, and ends with no redundant run or cheaper stand-in" (seed: u64) {
  cost_limit = each(20, 1)  // If they all cost the same, there's nothing to swap.
  var rng = random.new(seed)
  checkpoints = List.filled_by(40, checkpoint => Size(checkpoint))
  runs = List.filled_by(60, _ => BitSet.of(rng.sample(checkpoints, Size(rng.between(1, 8)))))
  costs = runs.map(_ => Cost(rng.below(cost_limit)))
  ignored = BitSet.of(rng.sample(checkpoints, Size(rng.below(10))))
  indexes = List.filled_by(runs.size, index => Size(index))

  result = cheapen(indexes, indexes, costs, ignored, index => reach.pack(runs[index]))
  expect result == indexes or cost_limit > 1
  kept = if result == indexes { without_redundant(runs, indexes, ignored) } else { result }
  expect union_of(runs, kept, ignored).has_all(union_of(runs, indexes, ignored))
  for index in kept {
    var adds = copy runs[index]
    adds.remove_all(union_of(runs, kept.filter(other => other != index), ignored))
    expect not adds.is_empty() and kept.count(other => other == index) == 1
    expect not indexes.any(other => runs[other].has_all(adds) and costs[other] < costs[index])
  }
}
