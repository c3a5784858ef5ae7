// The claims allow any list that's complete and not redundant, so these tests check that it's
// short.
import random
import ./generator { Settings }
import ./state { Report }
import ./terms { CheckpointName }

type Arrival = shuffled | widest_first | widest_last

// The program has a core, and features whose checkpoints follow it. A broad run goes some way
// through the core and stumbles on a little of the rest. A focused one reaches most of one feature.
fn random_night(edit rng: random.Rng) -> List<List<Size>> {
  core = rng.between(1, 200)
  features = rng.between(1, 4)
  feature_size = rng.between(10, 60)
  focused_share = rng.float() / 2.0
  List.filled_by(150, _ => {
    is_focused = rng.chance(focused_share)
    depth = if is_focused { 1 } else { rng.between(core / 2, core) }
    focus = rng.below(features)
    List.filled_by(core + features * feature_size, position => Size(position)).filter(position => {
      if position < core { return position < depth }
      rng.chance(if is_focused and (position - core) / feature_size == focus { 0.9 } else { 0.02 })
    })
  })
}

// How many runs it takes, if each is the one that adds the most out of all that were reported.
fn size_of_plain_choice(runs: [List<Size>]) -> Int {
  var covered = Set<Size>(), size = 0
  while runs.max_by(run => run.count(position => not covered.has(position))) is some(best)
      and best.any(position => not covered.has(position)) {
    covered.extend(best)
    size += 1
  }

  size
}

// The shortlist is made in one pass, so it can't always match that. On a rare night the list is
// just over twice as long.
test "the list is at most three times as long as a plain choice from all the runs" (
  seed: u64,
  arrival: Arrival,
) {
  var rng = random.new(seed), state = State.new()
  var runs = random_night(edit rng)
  match arrival {
    :shuffled => {}
    :widest_first => runs.sort_by(run => -run.size)
    :widest_last => runs.sort_by(run => run.size)
  }

  list = state.add_list("nightly", List.filled_by(440, i => CheckpointName("c{i}")))
  settings = Settings.parse("-") else panic("these settings are valid")
  for i, positions in runs {
    _ = state.add_report("nightly", Report { list, seed: u64(i), cost: 1, settings, positions })
  }

  expect kept_runs(state, state.build("nightly")).size <= 3 * size_of_plain_choice(runs)
}
