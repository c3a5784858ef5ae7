import random

type Small = Size where it < 12

fn kept_of(runs: [List<Size>]) -> List<(Size, Size)> {
  choose(runs.map(run => reach.pack(BitSet.of(run)))).map(kept => (kept.index, kept.only))
}

expect kept_of([]) == []
expect kept_of([[], []]) == []

test "of equal runs, the first is kept" { expect kept_of([[1, 2], [1, 2]]) == [(0, 1)] }

test "one wide run replaces several narrow ones" {
  expect kept_of([[0], [1], [2], [0, 1, 2], [3]]) == [(3, 0), (4, 3)]
}

test "the widest run is dropped if those that are needed anyway cover it" {
  expect kept_of([[0, 1, 2, 3], [0, 1, 4], [2, 3, 5]]) == [(1, 4), (2, 5)]
}

test "of runs that cover for each other, just enough are dropped" {
  expect kept_of([[0, 1], [1, 2], [2, 0]]) == [(0, 0), (1, 2)]
}

test "the search takes the same runs as one that recounts at every step" (runs: List<List<Small>>) {
  var expected = List<Size>(), covered = Set<Int>()
  loop {
    adds = runs.map(run => Set.of(run).count(checkpoint => not covered.has(checkpoint)))
    best = adds.find(adds.max() else 0) else break
    if adds[best] == 0 { break }
    expected.push(best)
    for checkpoint in runs[best] { covered.add(checkpoint) }
  }

  packed = runs.map(run => reach.pack(BitSet.of(run.map(it => Size(it)))))
  expect greedy_order(packed, List.filled_by(runs.size, index => Size(index))) == expected
}

// The runs overlap enough that an early pick is often dropped.
test "each kept run adds at least as much as any that comes after it would" (seed: u64) {
  var rng = random.new(seed), covered = Set<Size>()
  checkpoints = List.filled_by(60, checkpoint => Size(checkpoint))
  runs = List.filled_by(12, _ => rng.sample(checkpoints, Size(rng.between(1, 30))))
  kept = kept_of(runs).map(((index, _)) => runs[index])
  for i, run in kept {
    adds = kept[i..].map(later => later.count(checkpoint => not covered.has(checkpoint)))
    expect adds[0] == adds.max()
    covered.extend(run)
  }
}
