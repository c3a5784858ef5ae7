import ./budget { Budget }
import ./suite { empty_night, report }

// Returns each kept run's index and its `only`. As in SEEDS, the plain choice is what's proposed.
fn kept_of(runs: [List<Size>]) -> List<(Int, Size)> {
  var (state, list) = empty_night()
  for seed, positions in runs { report(edit state, list, seed, positions) }

  pool = Pool(state, state.build("nightly"), Budget(0))
  whole = Scope.whole()
  keep_needed(pool, whole, pool.plain_choice(whole)).map(kept => (Int(kept.id.seed), kept.only))
}

expect kept_of([]) == []
expect kept_of([[], []]) == []

test "of equal runs, the first is kept" { expect kept_of([[1, 2], [1, 2]]) == [(0, 1)] }

test "one wide run replaces several narrow ones" {
  expect kept_of([[0], [1], [2], [0, 1, 2], [3]]) == [(3, 0), (4, 3)]
}

test "the widest run is dropped if those that are needed anyway cover it" {
  expect kept_of([[0, 1, 2, 3], [0, 1, 4], [2, 3, 5]]) == [(1, 4), (2, 5)]
}

test "of runs that cover for each other, just enough are dropped" {
  expect kept_of([[0, 1], [1, 2], [2, 0]]) == [(0, 0), (1, 2)]
}
