// The claims allow any list that's complete and not redundant, so these tests check that it's
// short, and that it stays short and reliable as it's rerun.
import random
import ./generator { Settings }
import ./state { Report }
import ./terms { CheckpointName, Digest }

type Arrival = shuffled | widest_first | widest_last

// The program has a core, and features whose checkpoints follow it. A broad run goes some way
// through the core and stumbles on a little of the rest. A focused one reaches most of one feature.
fn random_night(edit rng: random.Rng) -> List<List<Size>> {
  core = rng.between(1, 200)
  features = rng.between(1, 4)
  feature_size = rng.between(10, 60)
  focused_share = rng.float() / 2.0
  List.filled_by(150, _ => {
    is_focused = rng.chance(focused_share)
    depth = if is_focused { 1 } else { rng.between(core / 2, core) }
    focus = rng.below(features)
    List.filled_by(core + features * feature_size, position => Size(position)).filter(position => {
      if position < core { return position < depth }
      rng.chance(if is_focused and (position - core) / feature_size == focus { 0.9 } else { 0.02 })
    })
  })
}

// How many runs it takes, if each is the one that adds the most out of all that were reported.
fn size_of_plain_choice(runs: [List<Size>]) -> Int {
  var covered = Set<Size>(), size = 0
  while runs.max_by(run => run.count(position => not covered.has(position))) is some(best)
      and best.any(position => not covered.has(position)) {
    covered.extend(best)
    size += 1
  }

  size
}

// Returns a state with the build "nightly", and the id of its list.
pub fn empty_night(size: Size = 440) -> (State, Digest) {
  var state = State.new()
  list = state.add_list("nightly", List.filled_by(size, i => CheckpointName("c{i}")))
  (state, list)
}

pub fn report(edit state: State, list: Digest, seed: Int, positions: [Size], cost: Cost = 1) {
  settings = Settings.parse("-") else panic("these settings are valid")
  _ = state.add_report("nightly", Report { list, seed: u64(seed), cost, settings, positions })
}

fn kept_seeds(state: State) -> List<Int> {
  choose_seeds(state, state.build("nightly"), Budget(1 << 30)).map(kept => Int(kept.id.seed))
}

test "the list is at most three times as long as a plain choice from all the runs" (
  seed: u64,
  arrival: Arrival,
) {
  var rng = random.new(seed)
  var (state, list) = empty_night()
  var runs = random_night(edit rng)
  match arrival {
    :shuffled => {}
    :widest_first => runs.sort_by(run => -run.size)
    :widest_last => runs.sort_by(run => run.size)
  }

  for i, positions in runs { report(edit state, list, i, positions) }

  expect kept_seeds(state).size <= 3 * size_of_plain_choice(runs)
}

// A wider run tends to be slower. The slow runs that have to be kept are measured against a plain
// choice too, for just the checkpoints that no quick run reaches.
test "under a ceiling, the list is still short, and has few runs that are over it" (seed: u64) {
  var rng = random.new(seed)
  var (state, list) = empty_night()
  runs = random_night(edit rng)
  costs = runs.map(run => Cost(run.size * rng.between(1, 4)))
  for i, positions in runs { report(edit state, list, i, positions, costs[i]) }

  ceiling = costs[0]
  state.set_ceiling("nightly", ceiling)
  kept = kept_seeds(state)
  slow = kept.filter(i => costs[i] > ceiling)
  quick_runs = runs_up_to(runs, costs, ceiling)
  expect kept.size - slow.size <= 3 * size_of_plain_choice(quick_runs)

  within = Set.of(quick_runs.flat_map(run => run))
  slow_runs = runs_up_to(runs, costs, slow.map(i => costs[i]).max() else ceiling)
  beyond = slow_runs.map(run => run.filter(position => not within.has(position)))
  expect slow.size <= 3 * size_of_plain_choice(beyond)
}

fn runs_up_to(runs: [List<Size>], costs: [Cost], limit: Cost) -> List<List<Size>> {
  List.filled_by(runs.size, i => i).filter(i => costs[i] <= limit).map(i => runs[i])
}

// A run that depends on timing misses some of its usual checkpoints, and stumbles on others.
fn with_luck(edit rng: random.Rng, usual: [Size]) -> List<Size> {
  usual.filter(_ => rng.chance(0.8)) + List.filled_by(rng.below(20), _ => Size(rng.below(440)))
}

test "as the list is rerun, it keeps all that some run reaches every time, and stays short" (
  seed: u64,
) {
  var rng = random.new(seed)
  var (state, list) = empty_night()
  usual = random_night(edit rng)
  flaky_share = rng.float()
  is_flaky = usual.map(_ => rng.chance(flaky_share))
  var always = usual.map(run => Set.of(run)), ever = copy always
  for i, positions in usual { report(edit state, list, i, positions) }

  var kept = kept_seeds(state)
  for _ in 0..4 {
    for i in kept {
      positions = if is_flaky[i] { with_luck(edit rng, usual[i]) } else { usual[i] }
      report(edit state, list, i, positions)
      always[i] = always[i].intersection(Set.of(positions))
      ever[i].extend(positions)
    }

    kept = kept_seeds(state)
    reliable = Set.of(always.flat_map(run => run.keys()))
    expect Set.of(kept.flat_map(i => always[i].keys())) == reliable
    expect Set.of(kept.flat_map(i => ever[i].keys())) == Set.of(ever.flat_map(run => run.keys()))

    counted = List.filled_by(usual.size, i => always[i].union(ever[i].difference(reliable)).keys())
    expect kept.size <= 3 * size_of_plain_choice(counted)
  }
}

// ## Runs that cut across each other

// The checkpoints are a grid of 20 by 22. Each way of cutting it has parts that together reach
// everything, so the list's length depends on which it takes, and a run's width says little.
type Cut = rows | columns | last_column | first_row | diagonals

fn Cut.part_of(self, position: Size) -> Int {
  (row, column) = (position / 22, position % 22)
  match self {
    :rows => row
    :columns => column
    :last_column => Int(column == 21)
    :first_row => Int(row == 0)
    :diagonals => (row + column) % 22
  }
}

// Each run aims at one part of one of the cuts, and reaches all or nearly all of it.
fn night_on_a_grid(edit rng: random.Rng, cuts: [Cut]) -> List<List<Size>> {
  hit_rate = [1.0, 0.97][rng.below(2)]
  positions = List.filled_by(440, position => Size(position))
  var runs = List<List<Size>>()
  for cut in cuts {
    for part in Set.of(positions.map(position => cut.part_of(position))) {
      aim = positions.filter(position => cut.part_of(position) == part)
      for _ in 0..rng.between(1, 3) { runs.push(aim.filter(_ => rng.chance(hit_rate))) }
    }
  }

  if rng.chance(0.5) { rng.shuffle(edit runs) }
  runs
}

test "however the runs overlap and arrive, and after a flaky rerun, the list is short" (seed: u64) {
  var rng = random.new(seed)
  var (state, list) = empty_night()
  var runs = night_on_a_grid(edit rng, [each(Cut.all), each(Cut.all)])
  for i, positions in runs { report(edit state, list, i, positions, Cost(rng.below(3))) }

  kept = kept_seeds(state)
  expect kept.size <= 3 * size_of_plain_choice(runs)

  missed = runs[kept[0]].remove(0)
  report(edit state, list, kept[0], runs[kept[0]])
  if not runs.any(run => run.has(missed)) { runs[kept[0]].push(missed) }
  expect kept_seeds(state).size <= 3 * size_of_plain_choice(runs)
}

test "however the runs overlap and arrive, the list is short under a ceiling" (seed: u64) {
  var rng = random.new(seed)
  var (state, list) = empty_night()
  runs = night_on_a_grid(edit rng, [each(Cut.all), each(Cut.all)])
  for i, positions in runs { report(edit state, list, i, positions) }

  everything = Set.of(runs.flat_map(run => run)).keys()
  report(edit state, list, runs.size, everything, 2)
  state.set_ceiling("nightly", 1)
  expect kept_seeds(state).size <= 3 * size_of_plain_choice(runs)
}

// Two quick runs reach half of everything each. Seven others cut across them, and are each twice
// the size of the last, so they look better than those two once a slow run has taken the rest.
test "under a ceiling, a slow run doesn't lead the choice of quick ones astray" {
  is_slow_needed = each(false, true)
  var (state, list) = empty_night(520)
  shared = List.filled_by(254, position => Size(position))
  rest = List.filled_by(260, i => Size(254 + i))
  for half in 0..2 {
    report(edit state, list, half, (shared + rest).filter(position => position % 2 == half))
  }

  for i in 0..7 {
    own = shared[(2 << i) - 2..(4 << i) - 2] + rest.filter(position => position % 7 == i)
    report(edit state, list, 10 + i, own)
  }

  report(edit state, list, 99, if is_slow_needed { rest + [519] } else { rest }, 2)
  state.set_ceiling("nightly", 1)
  expect kept_seeds(state).filter(seed => seed != 99).sorted() == [0, 1]
}

// ## Order

// The runs overlap enough that an early pick is often dropped.
test "each kept run adds at least as much as any that comes after it would" (seed: u64) {
  var rng = random.new(seed), covered = Set<Size>()
  var (state, list) = empty_night()
  checkpoints = List.filled_by(60, checkpoint => Size(checkpoint))
  runs = List.filled_by(12, _ => rng.sample(checkpoints, Size(rng.between(1, 30))))
  for i, positions in runs { report(edit state, list, i, positions) }

  kept = kept_seeds(state).map(i => runs[i])
  for i, run in kept {
    adds = kept[i..].map(later => later.count(checkpoint => not covered.has(checkpoint)))
    expect adds[0] == adds.max()
    covered.extend(run)
  }
}

// ## Memory

test "the list is the same however little memory there is to choose it in" (seed: u64) {
  var rng = random.new(seed)
  var (state, list) = empty_night()
  runs = random_night(edit rng)
  for i, positions in runs {
    report(edit state, list, i, positions, Cost(rng.below(10)))
    if rng.chance(0.2) { report(edit state, list, i, with_luck(edit rng, positions)) }
  }

  if rng.chance(0.5) { state.set_ceiling("nightly", Cost(rng.below(10))) }
  build = state.build("nightly")
  expected = choose_seeds(state, build, Budget(1 << 30))
  for bytes in [0, 2_000, 20_000] { expect choose_seeds(state, build, Budget(bytes)) == expected }
}
