test "a run varies once a repeat reaches more or less, and it forgets nothing" {
  var run = Run(1, BitSet.of([1, 200]))
  expect not run.add_repeat(BitSet.of([200, 1]))
  expect not run.varies

  var with_more = copy run
  expect with_more.add_repeat(BitSet.of([1, 3, 200]))
  expect with_more.varies and with_more.reached.unpack().list() == [1, 3, 200]

  expect run.add_repeat(BitSet.of([1]))
  expect not run.add_repeat(BitSet.of([1, 200]))
  expect run.varies and run.reached.unpack().list() == [1, 200]
}

test "a run stays sure of what every report reached, and never regains what one missed" {
  var run = Run(1, BitSet.of([1, 2, 200]))
  expect run.sure_checkpoints().list() == [1, 2, 200]
  expect run.add_repeat(BitSet.of([1, 3, 200])) and run.sure_checkpoints().list() == [1, 200]
  expect run.add_repeat(BitSet.of([1, 2])) and run.sure_checkpoints().list() == [1]
  expect not run.add_repeat(BitSet.of([1, 2, 3, 200]))
  expect run.counted_checkpoints(BitSet.of([1, 2, 7])).list() == [1, 3, 200]
}
