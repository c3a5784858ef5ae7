test "a build's lists share its catalog, and other builds have their own" {
  var state = State {}
  first = state.add_list("nightly", ["a", "b"])
  second = state.add_list("nightly", ["c", "a"])
  expect state.add_list("other", ["c", "a"]) == second

  expect state.layouts.get((BuildId(0), first))?.checkpoints == [0, 1]
  expect state.layouts.get((BuildId(0), second))?.checkpoints == [2, 0]
  expect state.layouts.get((BuildId(1), second))?.checkpoints == [0, 1]
}

test "at a quota, only what's new is refused" {
  var state = State {}
  for i in 0..1_000 {
    _ = state.add_list(BuildName("build-{i}"), ["c0"])
    _ = state.add_list("build-0", [CheckpointName("c{i}")])
  }

  _ = state.add_list("build-0", ["c7"])
  expect state.add_list("build-0", ["another"]) fails :too_many_lists
  expect state.add_list("another", ["c0"]) fails :too_many_builds
}
