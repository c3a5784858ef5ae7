type Small = Size where it < 12

test "the search takes the same runs as one that recounts at every step" (
  runs: List<(List<Small>, Bool)>,
) {
  sets = runs.map(run => Set.of(run.0.map(it => Size(it))))
  costs = runs.map(run => Cost(Int(run.1)))
  indexes = List.filled_by(runs.size, index => Size(index))
  var expected = List<Size>(), covered = Set<Size>()
  loop {
    adds = sets.map(run => run.difference(covered).size)
    best = indexes.min_by(i => (-adds[i], costs[i], -sets[i].size)) else break
    if adds[best] == 0 { break }
    expected.push(best)
    covered.add_all(sets[best])
  }

  packed = sets.map(run => reach.pack(BitSet.of(run.keys())))
  expect order(indexes, costs, BitSet.new(), index => packed[index]) == expected
}
