import ./budget { Budget }
import ./handover

test "a build's lists share its catalog, and other builds have their own" {
  var state = State {}
  first = state.add_list("nightly", ["a", "b"])
  second = state.add_list("nightly", ["c", "a"])
  expect state.add_list("other", ["c", "a"]) == second

  expect state.layouts.get((BuildId(0), first))?.checkpoints == [0, 1]
  expect state.layouts.get((BuildId(0), second))?.checkpoints == [2, 0]
  expect state.layouts.get((BuildId(1), second))?.checkpoints == [0, 1]
}

test "at a quota, only what's new is refused" {
  var state = State {}
  for i in 0..1_000 {
    _ = state.add_list(BuildName("build-{i}"), ["c0"])
    _ = state.add_list("build-0", [CheckpointName("c{i}")])
  }

  _ = state.add_list("build-0", ["c7"])
  expect state.add_list("build-0", ["another"]) fails :too_many_lists
  expect state.add_list("another", ["c0"]) fails :too_many_builds
}

// Reports a run on the list a, b, c, which reaches the position that its seed gives.
fn report(edit state: State, build: BuildName, seed: Int, word: Str) -> Novelty {
  state.add_report(build, Report {
    list: layout.id_of(["a", "b", "c"]),
    seed: u64(seed),
    cost: 1,
    settings: Settings.parse(word) else panic("these settings are valid"),
    positions: [seed % 3],
  })
}

fn carry_seeds(edit state: State, name: BuildName, earlier: BuildName) {
  :save(builds, carry) =
    handover.plan(state, name, earlier, Budget(1 << 20)) else panic("it hasn't carried")
  _ = state.add_carry(name, builds, carry)
}

fn state_with_runs(builds: [BuildName]) -> State {
  var state = State {}
  for build in builds {
    _ = state.add_list(build, ["a", "b", "c"])
    for seed in 0..3 { _ = report(edit state, build, seed, "-") }
  }

  state
}

fn row_counts(state: State) -> List<Size> {
  [
    state.builds.size(),
    state.catalogs.size(),
    state.layouts.size(),
    state.runs.size(),
    state.evidence.sightings.size(),
    state.evidence.tallies.size(),
    state.seen.witnesses.size(),
    state.carries.origins.size(),
    state.carries.runs.size(),
    state.carries.checkpoints.size(),
    state.carries.reported.size(),
    state.ceilings.size(),
    state.dropped.size(),
  ]
}

test "sweeping removes all of a dropped build's rows, and no others" {
  var state = state_with_runs(["old", "new"])
  _ = state.add_list("next", ["a", "b", "c"])
  carry_seeds(edit state, "next", "old")
  for seed in 0..3 { expect report(edit state, "next", seed, "-") is :carried }

  state.set_ceiling("old", 5)
  next = state.build("next")
  state.drop_build("next")
  state.drop_build("old")
  limit = each(1, 2, 1_000)
  for _ in 0..10 { state.sweep(limit) }

  expect row_counts(state) == row_counts(state_with_runs(["new"]))
  expect state.runs.count_under(state.build("new")) == 3
  expect state.evidence.known_checkpoints(next).is_empty()
}

test "a carried run's settings don't count toward the quota, and aren't refused by it" {
  set_time_limit(120s)
  var state = State {}
  for build in ["mon", "tue"] { _ = state.add_list(BuildName(build), ["a", "b", "c"]) }

  for seed in 0..2 { _ = report(edit state, "mon", seed, "old={seed}") }

  carry_seeds(edit state, "tue", "mon")
  expect report(edit state, "tue", 0, "old=0") is :carried
  for i in 0..100_000 { expect report(edit state, "tue", 2, "n={i}") is :fresh }

  expect report(edit state, "tue", 1, "old=1") is :carried
  expect report(edit state, "tue", 1, "old=1") is :repeat
  expect report(edit state, "tue", 2, "old=1") fails :too_many_settings
}

test "a carry isn't saved if either build was replaced while its seeds were being chosen" {
  var state = state_with_runs(["mon", "tue"])
  :save(builds, carry) =
    handover.plan(state, "tue", "mon", Budget(1 << 20)) else panic("it hasn't carried")
  replaced = BuildName(each("mon", "tue"))
  state.drop_build(replaced)
  expect state.add_carry("tue", builds, carry) fails :no_build

  _ = state.add_list(replaced, ["a"])
  expect state.add_carry("tue", builds, carry) fails :no_build
}

test "the store refuses to forget a run, unless its build was dropped" {
  is_dropped = each(false, true)
  var before = state_with_runs(["nightly"])
  if is_dropped { before.drop_build("nightly") }

  var after = copy before, tx = saved_state.fake_tx("", Moment.epoch())
  _ = after.runs.remove_range(:all, 1)
  saved_state.run_rules(before, after, edit tx)
  expect (tx.broken_rule is none) == is_dropped
}
