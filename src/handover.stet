// Works out what a build hands over to the next one, and what that one has yet to do with it.
import bitset { BitSet }
import ./budget { Budget }
import ./carry { CarriedRun, Carry, Expected }
import ./run { RunId }
import ./state { CarryBuilds, State }
import ./suite
import ./terms { BuildId, BuildName, Checkpoint, CheckpointName }

pub type Plan = done(count: Size) | save(CarryBuilds, Carry)

// This only reads, so reports go on while it chooses the seeds.
pub fn plan(state: State, name: BuildName, earlier: BuildName, budget: Budget) -> Plan {
  // What's carried comes from the build that was named.
  claim before carry_from(source, _, build, _) { source.builds.row(earlier) == build }

  match state.check_carry(name, earlier) {
    :done(count) => :done(count)
    :allowed(builds) => :save(builds, carry_from(state, earlier, builds.earlier, budget))
  }
}

fn carry_from(state: State, name: BuildName, build: BuildId, budget: Budget) -> Carry {
  // Every checkpoint seen on the build is carried.
  claim every id: RunId, checkpoint: Checkpoint {
    if state.run_reaches(build, id, checkpoint) {
      any expected in result.checkpoints { state.listed(build).get(checkpoint) == expected.name }
    }
  }

  // No other is. Each comes with a carried run that reached it.
  claim every expected in result.checkpoints {
    any checkpoint in 0..state.listed(build).size {
      state.listed(build)[checkpoint] == expected.name
        and result.runs.get(expected.run) is some(run)
        and state.run_reaches(build, run.id, checkpoint)
    }
  }

  ids = suite.choose_seeds(state, build, budget).map(kept => kept.id)
  runs = ids.map(id => CarriedRun {
    id,
    settings: state.settings_of(build, id),
    cost: state.saved_run(build, id).cost,
  })

  Carry(name, runs, expected_checkpoints(state, build, ids))
}

// `ids` are the build's kept runs. If any run is sure of a checkpoint then so is one of those, so
// the others needn't be read.
fn expected_checkpoints(state: State, build: BuildId, ids: [RunId]) -> List<Expected> {
  claim every id in ids {
    every checkpoint: Checkpoint {
      if state.run_reaches(build, id, checkpoint) {
        any expected in result { state.listed(build).get(checkpoint) == expected.name }
      }
    }
  }

  claim every expected in result {
    expected.run < ids.size and any checkpoint in 0..state.listed(build).size {
      state.listed(build)[checkpoint] == expected.name
        and state.run_reaches(build, ids[expected.run], checkpoint)
    }
  }

  assured = sure_checkpoints(state, build, ids)
  names = state.checkpoint_names(build)
  firsts = first_to_count(state, build, ids, assured)
  firsts.map(((number, run)) => {
    Expected { name: names[number], run, is_flaky: not assured.has(number) }
  })
}

// The checkpoints that any of these runs is sure of.
fn sure_checkpoints(state: State, build: BuildId, ids: [RunId]) -> BitSet {
  claim every checkpoint: Int {
    result.has(checkpoint) == any id in ids { state.run_is_sure_of(build, id, checkpoint) }
  }

  var sure = BitSet.new()
  for id in ids { sure.add_all(state.saved_run(build, id).sure_checkpoints()) }

  sure
}

spec fn counts_for(
  state: State,
  build: BuildId,
  id: RunId,
  assured: BitSet,
  checkpoint: Int,
) -> Bool {
  state.run_is_sure_of(build, id, checkpoint)
    or (state.run_reaches(build, id, checkpoint) and not assured.has(checkpoint))
}

// Returns each checkpoint that these runs count for, with the index of the first that does.
fn first_to_count(
  state: State,
  build: BuildId,
  ids: [RunId],
  assured: BitSet,
) -> List<(Size, Size)> {
  claim every first in result {
    first.1 < ids.size and state.run_reaches(build, ids[first.1], first.0)
  }

  claim every id in ids {
    every checkpoint: Int {
      if counts_for(state, build, id, assured, checkpoint) {
        any first in result { first.0 == checkpoint }
      }
    }
  }

  var firsts = List<(Size, Size)>(), covered = BitSet.new()
  for index, id in ids {
    invariant every checkpoint: Int {
      if covered.has(checkpoint) {
        any first in firsts { first.0 == checkpoint }
      }
    }

    invariant every earlier in ids[..index] {
      every checkpoint: Int {
        if counts_for(state, build, earlier, assured, checkpoint) { covered.has(checkpoint) }
      }
    }

    var gain = state.saved_run(build, id).counted_checkpoints(assured)
    gain.remove_all(covered)
    firsts.append(gain.list().map(number => (number, index)))
    covered.add_all(gain)
  }

  firsts
}

// ## After the carry

// The carried runs that have no report on the build.
pub fn due_runs(state: State, build: BuildId) -> List<CarriedRun> {
  claim if state.carries.runs.row(build) is some(runs) {
    succeeds and result == runs.filter(run => state.runs.row((build, run.id)) is none)
  }

  state.carries.runs_of(build).filter(run => not state.runs.has((build, run.id)))
}

// These are in the order that MISSING lists them.
pub type Absence = lost | flaky | due | gone

table absence(is_listed: Bool, is_reported: Bool, is_flaky: Bool) -> Absence {
  false | _     | _     => :gone
  true  | false | _     => :due
  true  | true  | true  => :flaky
  true  | true  | false => :lost
}

pub data Missing { name: CheckpointName, absence: Absence, run: CarriedRun }

// The checkpoints that were seen on the earlier build, and that no report on this one has reached.
pub fn missing(state: State, build: BuildId) -> List<Missing> {
  // **Reached or missing.** Each carried checkpoint is one or the other, and never both.
  claim if succeeds and state.has_true_witnesses(build) {
    state.carries.checkpoints.row(build) is some(saved) and every expected in saved {
      (any row in result { row.name == expected.name }) != has_reached(state, build, expected.name)
    }
  }

  // Nothing else is missing.
  claim if succeeds {
    state.carries.checkpoints.row(build) is some(saved) and every row in result {
      any expected in saved { expected.name == row.name }
    }
  }

  runs = state.carries.runs_of(build)
  carried = state.carries.checkpoints_of(build)
  listed = Set.of(state.checkpoint_names(build))
  reached = reached_names(state, build)
  is_reported = runs.map(run => state.runs.has((build, run.id)))
  var rows = List<Missing>()
  for done, expected in carried {
    invariant every earlier in carried[..done] {
      reached.has(earlier.name) or any row in rows { row.name == earlier.name }
    }

    invariant every row in rows {
      not reached.has(row.name) and any earlier in carried { earlier.name == row.name }
    }

    if reached.has(expected.name) { continue }
    rows.push(Missing {
      name: expected.name,
      absence: absence(listed.has(expected.name), is_reported[expected.run], expected.is_flaky),
      run: runs[expected.run],
    })
  }

  rows.sort_by(row => (Int(row.absence), row.name[..]))
  rows
}

// Whether any of the build's runs has reached a checkpoint of that name, on any of its reports.
spec fn has_reached(state: State, build: BuildId, name: CheckpointName) -> Bool {
  any id: RunId, checkpoint: Checkpoint {
    state.listed(build).get(checkpoint) == name and state.run_reaches(build, id, checkpoint)
  }
}

// A checkpoint has a witness once any report has reached it, even a repeat.
fn reached_names(state: State, build: BuildId) -> Set<CheckpointName> {
  claim if state.has_true_witnesses(build) {
    every name: CheckpointName { result.has(name) == has_reached(state, build, name) }
  }

  names = state.checkpoint_names(build)
  seen = state.seen.witnesses.all().under(build).keys()
  prove every key in seen { state.seen.witnesses.row((build, key.1)) is not none }
  prove every checkpoint: Checkpoint {
    if state.seen.witnesses.row((build, checkpoint)) is not none {
      any key in seen { key.1 == checkpoint }
    }
  }

  reached = seen.map(key => names[key.1])
  prove every key in seen {
    state.listed(build).get(key.1) is some(name) and reached.has(name)
  }

  prove if state.has_true_witnesses(build) {
    every name in reached { has_reached(state, build, name) }
  }

  prove if state.has_true_witnesses(build) {
    every name: CheckpointName {
      if has_reached(state, build, name) { reached.has(name) }
    }
  }

  Set.of(reached)
}
