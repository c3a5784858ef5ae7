import random

type Small = Size where it < 12

fn check_against_a_recount_at_every_step(sets: [Set<Size>], costs: [Cost]) {
  indexes = List.filled_by(sets.size, index => Size(index))
  var expected = List<Size>(), covered = Set<Size>()
  loop {
    adds = sets.map(run => run.difference(covered).size)
    best = indexes.min_by(i => (-adds[i], costs[i], -sets[i].size)) else break
    if adds[best] == 0 { break }
    expected.push(best)
    covered.add_all(sets[best])
  }

  packed = sets.map(run => reach.pack(BitSet.of(run.keys())))
  for bytes in [0, 2_000, 1 << 30] {
    expect order(indexes, costs, BitSet.new(), Budget(bytes), index => packed[index]) == expected
  }
}

test "the search takes the same runs as one that recounts at every step" (
  runs: List<(List<Small>, Bool)>,
) {
  sets = runs.map(run => Set.of(run.0.map(it => Size(it))))
  check_against_a_recount_at_every_step(sets, runs.map(run => Cost(Int(run.1))))
}

test "it still does where the runs overlap evenly enough to need a ledger" (seed: u64) {
  var rng = random.new(seed)
  checkpoints = List.filled_by(400, checkpoint => Size(checkpoint))
  sets = List.filled_by(60, _ => Set.of(rng.sample(checkpoints, Size(rng.between(10, 30)))))
  check_against_a_recount_at_every_step(sets, sets.map(_ => Cost(rng.below(3))))
}
