fn set_of(checkpoints: [Checkpoint]) -> BitSet { BitSet.of(checkpoints.map(it => Size(it))) }

test "a run gives back what it reached" (scattered: List<Checkpoint>, adjacent: u8) {
  var reached = set_of(scattered)
  _ = reached.add_range(0, adjacent)
  expect Run(1, reached).reached().list() == reached.list()
}

test "a few high checkpoints are packed as numbers, and many low ones as words" {
  expect Run(1, set_of([99_999])).packed == :numbers([99_999])
  expect Run(1, set_of([0, 1, 2])).packed == :words([7])
}

test "a run varies once a repeat reaches more or less, and it forgets nothing" {
  var run = Run(1, set_of([1, 200]))
  run.add_repeat(set_of([200, 1]))
  expect not run.varies

  var with_more = copy run
  with_more.add_repeat(set_of([1, 3, 200]))
  expect with_more.varies and with_more.reached().list() == [1, 3, 200]

  run.add_repeat(set_of([1]))
  run.add_repeat(set_of([1, 200]))
  expect run.varies and run.reached().list() == [1, 200]
}
