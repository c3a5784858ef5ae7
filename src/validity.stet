// What's true of the stored data, and of each change to it. `State.rules` has every change prove
// it.
part of state

pub spec fn State.is_valid(self) -> Bool {
  @has_distinct_builds()
    and every build: BuildId { @dropped.row(build) is not none or @is_valid_build(build) }
}

pub spec fn State.is_valid_build(self, build: BuildId) -> Bool {
  @has_true_lists(build)
    and @has_true_tallies(build)
    and @has_true_sightings(build)
    and @has_true_carried_runs(build)
    and @has_true_witnesses(build)
}

// No two names share a build, a build that has a name isn't being swept away, and the id that the
// next build will get has never been used.
spec fn State.has_distinct_builds(self) -> Bool {
  (every name: BuildName, other: BuildName {
    if @builds.row(name) is some(build) and @builds.row(other) == build { name == other }
  })
    and (every name: BuildName {
      if @builds.row(name) is some(build) {
        Int(build) < @builds_ever and @dropped.row(build) is none
      }
    })
    and every build: BuildId {
      Int(build) < @builds_ever
        or (@dropped.row(build) is none
          and @catalogs.row(build) is none
          and @carries.origins.row(build) is none
          and @ceilings.row(build) is none)
    }
}

// No name has two checkpoints, and each saved list still spells out names that hash to its id.
spec fn State.has_true_lists(self, build: BuildId) -> Bool {
  (if @catalogs.row(build) is some(catalog) { catalog.has_no_name_twice() }) and every id: Digest {
    if @layouts.row((build, id)) is not none {
      @catalogs.row(build) is not none
        and @saved_list(build, id) is some(names)
        and layout.is_id_of(id, names)
    }
  }
}

// This goes by the run's first report, since any later one is a repeat.
pub spec fn State.was_reported_as_carried(self, build: BuildId, id: RunId) -> Bool {
  @carries.reported.row((build, id)) is not none
}

pub spec fn State.fresh_run_is_sure_of(self, build: BuildId, id: RunId, checkpoint: Int) -> Bool {
  @run_is_sure_of(build, id, checkpoint) and not @was_reported_as_carried(build, id)
}

// Every fresh run has a tally, which spells out the settings that it was made with.
spec fn State.has_true_tallies(self, build: BuildId) -> Bool {
  (every id: RunId {
    if @runs.row((build, id)) is not none and not @was_reported_as_carried(build, id) {
      @evidence.runs_with(build, id.settings) > 0
    }
  })
    and every id: Digest {
      if @evidence.tallies.row((build, id)) is some(tally) {
        @catalogs.row(build) is not none and id[..] == sha256.sha256_of(tally.settings.text)
      }
    }
}

// Whether a checkpoint counts as reached by no run, one run or more agrees with the fresh runs.
// A run that isn't sure of it may be left out, since it may have reached it only on a repeat.
pub spec fn State.has_true_sightings(self, build: BuildId) -> Bool {
  every checkpoint: Checkpoint {
    match @evidence.sightings.row((build, checkpoint)) {
      none => every id: RunId { not @fresh_run_is_sure_of(build, id, checkpoint) }
      some(sighting) => checkpoint < @listed(build).size
        and @run_reaches(build, sighting.first, checkpoint)
        and not @was_reported_as_carried(build, sighting.first)
        and if sighting.runs == 1 {
          every id: RunId {
            id == sighting.first or not @fresh_run_is_sure_of(build, id, checkpoint)
          }
        } else {
          any id: RunId { id != sighting.first and @run_reaches(build, id, checkpoint) }
        }
    }
  }
}

// Each run that was reported as carried is saved, and has the settings that it was made with. A
// checkpoint is only known if one of them reached it.
pub spec fn State.has_true_carried_runs(self, build: BuildId) -> Bool {
  (every id: RunId {
    if @carries.reported.row((build, id)) is some(settings) {
      @catalogs.row(build) is not none
        and @runs.row((build, id)) is not none
        and id.settings[..] == sha256.sha256_of(settings.text)
    }
  })
    and every checkpoint: Int {
      if @evidence.is_known(build, checkpoint) {
        0 <= checkpoint < min(@listed(build).size, terms.max_checkpoints) and any id: RunId {
          @was_reported_as_carried(build, id) and @run_reaches(build, id, checkpoint)
        }
      }
    }
}

// Whatever any of the build's runs reached has a witness, and each witness reaches its checkpoint.
pub spec fn State.has_true_witnesses(self, build: BuildId) -> Bool {
  every checkpoint: Checkpoint {
    match @seen.witnesses.row((build, checkpoint)) {
      some(witness) => @run_reaches(build, witness.run, checkpoint)
      none => every id: RunId { not @run_reaches(build, id, checkpoint) }
    }
  }
}

// ## Changes

// Until a build is dropped, its checkpoints keep their names and its lists stay as they were sent.
spec fn lists_keep_their_meaning(before: State, after: State) -> Bool {
  every build: BuildId {
    if before.dropped.row(build) is none {
      before.listed(build).is_prefix_of(after.listed(build)) and every id: Digest {
        if before.saved_list(build, id) is some(list) { after.saved_list(build, id) == list }
      }
    }
  }
}

// Until a build is dropped, it keeps its name, and each of its runs keeps its cost and all that it
// reached.
spec fn runs_lose_nothing(before: State, after: State) -> Bool {
  (every name: BuildName {
    if before.builds.row(name) is some(build) {
      after.builds.row(name) == build or after.dropped.row(build) is not none
    }
  })
    and every build: BuildId, id: RunId {
      if before.dropped.row(build) is none and before.runs.row((build, id)) is some(was) {
        after.runs.row((build, id)) is some(run)
          and run.cost == was.cost
          and every checkpoint: Int {
            if was.reached.has(checkpoint) { run.reached.has(checkpoint) }
          }
      }
    }
}

// Until a build is dropped, it keeps just what it carried.
spec fn carries_never_change(before: State, after: State) -> Bool {
  every build: BuildId {
    if before.dropped.row(build) is none and before.carries.origins.row(build) is not none {
      after.carries.agrees_with(before.carries, build)
    }
  }
}

// Until a build is dropped, its ceiling only moves in a change that touches nothing but ceilings.
// So no report, list, carry or sweep can set or lose one.
spec fn ceilings_change_alone(before: State, after: State) -> Bool {
  identical(after, State { ..before, ceilings: after.ceilings }) or every build: BuildId {
    before.dropped.row(build) is not none or after.ceilings.row(build) == before.ceilings.row(build)
  }
}

// A build's counts only move when it gets a run whose seed and settings are new to it.
spec fn only_new_runs_are_evidence(before: State, after: State) -> Bool {
  every build: BuildId {
    has_new_run = any id: RunId {
      before.runs.row((build, id)) is none and after.runs.row((build, id)) is not none
    }

    before.dropped.row(build) is not none
      or has_new_run
      or after.evidence.agrees_with(before.evidence, build)
  }
}
