test "a name keeps its number, wherever a list puts it" {
  var catalog = Catalog()
  expect catalog.add_list(["a", "b", "c"]) == [0, 1, 2]
  expect catalog.add_list(["c", "d", "a"]) == [2, 3, 0]
  expect catalog.names == ["a", "b", "c", "d"]
}

test "a full catalog takes the names that it has, and no others" {
  var catalog = Catalog()
  _ = catalog.add_list(List.filled_by(max_checkpoints, i => CheckpointName("c{i}")))
  expect catalog.add_list(["c99999"]) == [99_999]
  expect catalog.add_list(["another"]) fails :too_many_checkpoints
}
