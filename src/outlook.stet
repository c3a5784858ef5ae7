// Gathers the counts that a build's estimate is made from.
part proofs/outlook

import ./estimate { Yield }
import ./evidence { Sighting, Tally }
import ./run { RunId }
import ./state { State }
import ./terms { BuildId, Checkpoint, Digest }

// `undiscovered` is none if there are no runs to tell by.
pub data Outlook { listed: Size, reached: Size, twice: Size, yield: Yield, undiscovered: Size? }

type SightingRow = ((BuildId, Checkpoint), Sighting)
type TallyRow = ((BuildId, Digest), Tally)

pub fn of(state: State, build: BuildId) -> Outlook {
  // Each count is of this build alone, and leaves none of its checkpoints or settings out.
  claim result.listed == state.listed(build).size
  claim result.yield.runs == tallies_of(state, build).sum(row => row.1.runs)
  claim result.yield.cost == tallies_of(state, build).sum(row => row.1.cost)
  claim if state.has_true_sightings(build) and state.has_true_carried_runs(build) {
    result.reached == reached_by(state, build, 1, evidence.common) + known_count(state, build)
      and result.yield.once == reached_by(state, build, 1, 1)
      and result.twice == reached_by(state, build, 2, 2)
  }

  // We're never told that nothing is left while the saved runs say otherwise, nor that more is left
  // than the build has.
  claim if state.is_valid_build(build) and has_new_ground(state, build) {
    result.undiscovered is some(left) and left > 0
  }

  claim match result.undiscovered {
    none => result.yield.runs == 0
    some(left) => result.yield.runs > 0
      and left <= result.listed - result.reached
      and (left == 0) == (result.yield.once == 0 or result.reached == result.listed)
  }

  proof new_ground_is_counted(state, build)
  listed = state.checkpoint_names(build).size
  (reached, once, twice) = count_sightings(state, build)
  (runs, cost) = add_up_tallies(state, build)
  left = estimate.undiscovered(once, twice, listed - reached)
  undiscovered = if runs == 0 { none } else { some(left) }
  Outlook { listed, reached, twice, yield: Yield { runs, cost, once }, undiscovered }
}

// Returns how many checkpoints were reached at all, by one run, and by two.
fn count_sightings(state: State, build: BuildId) -> (Size, Size, Size) {
  claim if state.has_true_sightings(build) and state.has_true_carried_runs(build) {
    result.0 == reached_by(state, build, 1, evidence.common) + known_count(state, build)
      and result.1 == reached_by(state, build, 1, 1)
      and result.2 == reached_by(state, build, 2, 2)
  }

  rows = state.evidence.discoveries(build)

  // Each count of rows is the same as a count of the build's checkpoints.
  proof counts_match(state, build, rows, 1, evidence.common)
  proof counts_match(state, build, rows, 1, 1)
  proof counts_match(state, build, rows, 2, 2)
  known = state.evidence.known_checkpoints(build).list()
  proof known_counts_match(state, build, known)
  reached = rows.size + known.size
  (reached, rows.count(row => row.1.runs == 1), rows.count(row => row.1.runs == 2))
}

// Returns the number of runs, and their cost.
fn add_up_tallies(state: State, build: BuildId) -> (Size, i128) {
  claim result.0 == tallies_of(state, build).sum(row => row.1.runs)
  claim result.1 == tallies_of(state, build).sum(row => row.1.cost)

  rows = state.evidence.tallies.all().under(build).to_list()
  prove are_tallies_of(state, build, rows)
  proof totals_match(state, build, rows)
  var cost: i128 = 0
  for (_, tally) in rows { cost += tally.cost }

  (rows.sum(row => row.1.runs), cost)
}

// ## What the claims mean

spec fn tallies_of(state: State, build: BuildId) -> [TallyRow] {
  state.evidence.tallies.entries().filter(row => row.0.0 == build)
}

spec fn known_count(state: State, build: BuildId) -> Int {
  range_list(0, state.listed(build).size).count(number => is_known(state, build, number))
}

spec fn is_known(state: State, build: BuildId, number: Int) -> Bool {
  Checkpoint.of(number) is some(checkpoint) and state.evidence.is_known(build, checkpoint)
}

// The number of a build's checkpoints that aren't known, and that from `least` to `most` fresh
// reports have reached.
spec fn reached_by(state: State, build: BuildId, least: Int, most: Int) -> Int {
  range_list(0, state.listed(build).size)
    .count(number => { least <= runs_reaching(state, build, number) <= most })
}

spec fn runs_reaching(state: State, build: BuildId, number: Int) -> Int {
  checkpoint = Checkpoint.of(number) else return 0
  if state.evidence.is_known(build, checkpoint) { return 0 }
  state.evidence.runs_reaching(build, checkpoint)
}

// Some fresh run found what no other has, and something is still unreached. This looks at the saved
// runs, and not at the counts.
spec fn has_new_ground(state: State, build: BuildId) -> Bool {
  (any id: RunId, lone: Checkpoint { is_alone_in_reaching(state, build, id, lone) })
    and any missed: Checkpoint { is_unreached(state, build, missed) }
}

spec fn is_alone_in_reaching(
  state: State,
  build: BuildId,
  id: RunId,
  checkpoint: Checkpoint,
) -> Bool {
  state.fresh_run_is_sure_of(build, id, checkpoint) and every other: RunId {
    other == id or not state.run_reaches(build, other, checkpoint)
  }
}

spec fn is_unreached(state: State, build: BuildId, checkpoint: Checkpoint) -> Bool {
  checkpoint < state.listed(build).size
    and every id: RunId { not state.run_reaches(build, id, checkpoint) }
}
