// Works out what a build hands over to the next one, and what that one has yet to do with it.
import bitset { BitSet }
import ./carry { CarriedRun, Carry, Expected }
import ./run { RunId }
import ./state { CarryBuilds, State }
import ./suite
import ./terms { BuildId, BuildName, CheckpointName }

pub type Plan = done(count: Size) | save(CarryBuilds, Carry)

// This only reads, so reports go on while it chooses the seeds.
pub fn plan(state: State, name: BuildName, earlier: BuildName) -> Plan {
  match state.check_carry(name, earlier) {
    :done(count) => :done(count)
    :allowed(builds) => :save(builds, carry_from(state, earlier, builds.earlier))
  }
}

fn carry_from(state: State, name: BuildName, build: BuildId) -> Carry {
  ids = suite.kept_runs(state, build).map(kept => kept.id)
  runs = ids.map(id => CarriedRun {
    id,
    settings: state.settings_of(build, id),
    cost: suite.saved_run(state, build, id).cost,
  })

  // If any run is sure of a checkpoint then so is a kept one, so the others needn't be read.
  assured = sure_checkpoints(state, build, ids)
  names = state.checkpoint_names(build)
  checkpoints = first_to_count(state, build, ids, assured).map(((number, run)) => {
    Expected { name: names[number], run, is_flaky: not assured.has(number) }
  })

  Carry(name, runs, checkpoints)
}

// The checkpoints that any of these runs is sure of.
fn sure_checkpoints(state: State, build: BuildId, ids: [RunId]) -> BitSet {
  var sure = BitSet.new()
  for id in ids {
    sure.add_all(suite.saved_run(state, build, id).sure_checkpoints())
  }

  sure
}

// Returns each checkpoint that these runs count for, with the index of the first that does.
fn first_to_count(
  state: State,
  build: BuildId,
  ids: [RunId],
  assured: BitSet,
) -> List<(Size, Size)> {
  var firsts = List<(Size, Size)>(), covered = BitSet.new()
  for index, id in ids {
    var gain = suite.saved_run(state, build, id).counted_checkpoints(assured)
    gain.remove_all(covered)
    firsts.append(gain.list().map(number => (number, index)))
    covered.add_all(gain)
  }

  firsts
}

// ## After the carry

// The carried runs that have no report on the build.
pub fn due_runs(state: State, build: BuildId) -> List<CarriedRun> {
  state.carries.runs_of(build).filter(run => not state.runs.has((build, run.id)))
}

// These are in the order that MISSING lists them.
pub type Absence = lost | flaky | due | gone

table absence(is_listed: Bool, is_reported: Bool, is_flaky: Bool) -> Absence {
  false | _     | _     => :gone
  true  | false | _     => :due
  true  | true  | true  => :flaky
  true  | true  | false => :lost
}

pub data Missing { name: CheckpointName, absence: Absence, run: CarriedRun }

// The checkpoints that were seen on the earlier build, and that no report on this one has reached.
pub fn missing(state: State, build: BuildId) -> List<Missing> {
  runs = state.carries.runs_of(build)
  names = state.checkpoint_names(build)
  listed = Set.of(names)

  // A checkpoint has a leader once any report has reached it, even a repeat.
  reached = Set.of(state.shortlist.leaders.all().under(build).keys().map(key => names[key.1]))
  is_reported = runs.map(run => state.runs.has((build, run.id)))
  var rows = List<Missing>()
  for expected in state.carries.checkpoints_of(build) {
    if reached.has(expected.name) { continue }
    rows.push(Missing {
      name: expected.name,
      absence: absence(listed.has(expected.name), is_reported[expected.run], expected.is_flaky),
      run: runs[expected.run],
    })
  }

  rows.sort_by(row => (Int(row.absence), row.name[..]))
  rows
}
