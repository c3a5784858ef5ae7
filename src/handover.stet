// Works out what a build hands over to the next one, and what that one has yet to do with it.
import ./carry { CarriedRun, Carry, Manifest }
import ./state { CarryBuilds, State }
import ./suite
import ./terms { BuildId, BuildName }

pub type Plan = done(count: Size) | save(CarryBuilds, Carry)

// This only reads, so reports go on while it chooses the seeds.
pub fn plan(state: State, name: BuildName, earlier: BuildName) -> Plan {
  match state.check_carry(name, earlier) {
    :done(count) => :done(count)
    :allowed(builds) => :save(builds, Carry(earlier, manifest_of(state, builds.earlier)))
  }
}

fn manifest_of(state: State, build: BuildId) -> Manifest {
  runs = suite.kept_runs(state, build).map(kept => CarriedRun {
    id: kept.id,
    settings: state.settings_of(build, kept.id),
    cost: suite.saved_run(state, build, kept.id).cost,
  })

  Manifest { runs }
}

// The carried runs that have no report on the build.
pub fn due_runs(state: State, build: BuildId) -> List<CarriedRun> {
  state.carries.manifest(build).runs.filter(run => not state.runs.has((build, run.id)))
}
