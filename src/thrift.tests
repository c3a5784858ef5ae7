import random

fn union_of(runs: [BitSet], indexes: [Size], ignored: BitSet) -> BitSet {
  var all = copy ignored
  for index in indexes { all.add_all(runs[index]) }

  all
}

// The runs are small and many, so that swaps often get in each other's way.
test "the list loses nothing, and ends with no redundant run or cheaper stand-in" (seed: u64) {
  var rng = random.new(seed)
  checkpoints = List.filled_by(40, checkpoint => Size(checkpoint))
  runs = List.filled_by(60, _ => BitSet.of(rng.sample(checkpoints, Size(rng.between(1, 8)))))
  costs = runs.map(_ => Cost(rng.below(20)))
  ignored = BitSet.of(rng.sample(checkpoints, Size(rng.below(10))))
  indexes = List.filled_by(runs.size, index => Size(index))

  kept =
    cheapen(copy indexes, indexes, costs, ignored, index => reach.pack(runs[index])) else return
  expect union_of(runs, kept, ignored).has_all(union_of(runs, indexes, ignored))
  for index in kept {
    var adds = copy runs[index]
    adds.remove_all(union_of(runs, kept.filter(other => other != index), ignored))
    expect not adds.is_empty() and kept.count(other => other == index) == 1
    expect not indexes.any(other => runs[other].has_all(adds) and costs[other] < costs[index])
  }
}
