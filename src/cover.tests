import ./budget { Budget }
import ./greedy
import ./terms { Cost }

// As in SEEDS, the plain choice comes first.
fn kept_of(runs: [List<Size>]) -> List<(Size, Size)> {
  packed = runs.map(run => reach.pack(BitSet.of(run)))
  indexes = List.filled_by(runs.size, index => Size(index))
  order =
    greedy.order(indexes, runs.map(_ => Cost(1)), BitSet.new(), Budget(0), index => packed[index])
  choose(order.map(index => packed[index])).map(kept => (order[kept.index], kept.only))
}

expect kept_of([]) == []
expect kept_of([[], []]) == []

test "of equal runs, the first is kept" { expect kept_of([[1, 2], [1, 2]]) == [(0, 1)] }

test "one wide run replaces several narrow ones" {
  expect kept_of([[0], [1], [2], [0, 1, 2], [3]]) == [(3, 0), (4, 3)]
}

test "the widest run is dropped if those that are needed anyway cover it" {
  expect kept_of([[0, 1, 2, 3], [0, 1, 4], [2, 3, 5]]) == [(1, 4), (2, 5)]
}

test "of runs that cover for each other, just enough are dropped" {
  expect kept_of([[0, 1], [1, 2], [2, 0]]) == [(0, 0), (1, 2)]
}
