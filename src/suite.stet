// The runs to repeat daily, which reach everything seen on a build.
import ./cover
import ./reach { Reach }
import ./run { Run, RunId }
import ./state { State }
import ./terms { BuildId, Checkpoint }

// `only` is a checkpoint that no other run in the suite reaches.
pub data KeptRun { id: RunId, only: Size }

pub fn kept_runs(state: State, build: BuildId) -> List<KeptRun> {
  // **Complete.** A kept run reaches each checkpoint that any of the build's runs reached.
  claim if state.has_full_shortlist(build) {
    every id: RunId, checkpoint: Checkpoint {
      if state.run_reaches(build, id, checkpoint) {
        any kept in result { state.run_reaches(build, kept.id, checkpoint) }
      }
    }
  }

  // **Not redundant.** Each kept run reaches a checkpoint that no other kept run does.
  claim every i in 0..result.size {
    every j in 0..result.size {
      state.run_reaches(build, result[j].id, result[i].only) == (i == j)
    }
  }

  ids = shortlisted_runs(state, build)
  var reached = List<Reach>()
  for done, id in ids {
    invariant reached.size == done
    invariant every i in 0..done {
      every checkpoint: Int {
        reached[i].has(checkpoint) == state.run_reaches(build, ids[i], checkpoint)
      }
    }

    reached.push(saved_run(state, build, id).reached)
  }

  cover.choose(reached).map(kept => KeptRun { id: ids[kept.index], only: kept.only })
}

// The cheap ones come first, since of runs that add equally, `cover.choose` prefers the earlier.
fn shortlisted_runs(state: State, build: BuildId) -> List<RunId> {
  claim every checkpoint: Checkpoint {
    if state.shortlist.leaders.row((build, checkpoint)) is some(leader) { result.has(leader.run) }
  }

  leaders = state.shortlist.leaders.all().under(build).values()
  specialists = state.shortlist.specialists.all().under(build).values()
  var runs = leaders.map(it => (it.cost, it.run)) + specialists.map(it => (it.cost, it.run))
  runs.sort()
  var ids = runs.map(run => run.1)
  ids.dedup()
  ids
}

pub fn saved_run(state: State, build: BuildId, id: RunId) -> Run {
  state.runs.get((build, id)) else panic("a shortlisted run is a recorded one")
}
