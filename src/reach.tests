test "unpacking undoes packing" (scattered: List<Checkpoint>, adjacent: u8) {
  var checkpoints = BitSet.of(scattered.map(it => Size(it)))
  _ = checkpoints.add_range(0, adjacent)
  expect pack(checkpoints).unpack().list() == checkpoints.list()
}

test "a few high checkpoints are packed as numbers, and many low ones as bits" {
  expect pack(BitSet.of([99_999])) is :numbers([99_999])
  expect pack(BitSet.of([0, 1, 2])) is :bits(_)
}
