// Why the data is still valid after each kind of report, and after a sweep.
part of state

// ## Reports

spec fn State.has_true_counts(self) -> Bool {
  every build: BuildId {
    @dropped.row(build) is not none
      or (@has_true_tallies(build) and @has_true_sightings(build) and @has_true_carried_runs(build))
  }
}

spec fn saves_one_run(before: State, after: State, build: BuildId, id: RunId) -> Bool {
  identical(after.catalogs, before.catalogs)
    and identical(after.dropped, before.dropped)
    and after.runs.row((build, id)) is not none
    and every other: BuildId, run: RunId {
      (other == build and run == id)
        or identical(after.runs.row((other, run)), before.runs.row((other, run)))
    }
}

// A new run is sure of all that it reached, which its build has listed.
spec fn adds_one_run(before: State, after: State, build: BuildId, id: RunId) -> Bool {
  saves_one_run(before, after, build, id)
    and before.runs.row((build, id)) is none
    and before.dropped.row(build) is none
    and before.catalogs.row(build) is not none
    and every checkpoint: Int {
      if after.run_reaches(build, id, checkpoint) {
        0 <= checkpoint < min(before.listed(build).size, terms.max_checkpoints)
          and after.run_is_sure_of(build, id, checkpoint)
      }
    }
}

// A repeat can only make its run reach more, and be sure of less.
proof fn repeat_keeps_counts(before: State, after: State, build: BuildId, id: RunId) {
  require before.has_true_counts(), saves_one_run(before, after, build, id)
  require before.runs.row((build, id)) is not none
  require identical(after.evidence, before.evidence), identical(after.carries, before.carries)
  require every checkpoint: Int {
    (if before.run_reaches(build, id, checkpoint) { after.run_reaches(build, id, checkpoint) })
      and if after.run_is_sure_of(build, id, checkpoint) {
        before.run_is_sure_of(build, id, checkpoint)
      }
  }

  claim after.has_true_counts()

  prove every other: BuildId, run: RunId, checkpoint: Int {
    if before.run_reaches(other, run, checkpoint) { after.run_reaches(other, run, checkpoint) }
  }

  prove every other: BuildId {
    if before.has_true_carried_runs(other) { after.has_true_carried_runs(other) }
  }
}

// A carried run leaves the fresh ones as they were.
proof fn carried_run_keeps_counts(before: State, after: State, build: BuildId, id: RunId) {
  require before.has_true_counts(), adds_one_run(before, after, build, id)
  require identical(after.evidence.sightings, before.evidence.sightings)
  require identical(after.evidence.tallies, before.evidence.tallies)
  require every other: BuildId, run: RunId {
    (other == build and run == id)
      or identical(
        after.carries.reported.row((other, run)),
        before.carries.reported.row((other, run)),
      )
  }

  require after.carries.reported.row((build, id)) is some(settings)
    and id.settings[..] == sha256.sha256_of(settings.text)
  require every other: BuildId, checkpoint: Int {
    if after.evidence.is_known(other, checkpoint) {
      before.evidence.is_known(other, checkpoint)
        or (other == build and after.run_reaches(build, id, checkpoint))
    }
  }

  claim after.has_true_counts()

  prove every other: BuildId, run: RunId, checkpoint: Int {
    if before.run_reaches(other, run, checkpoint) {
      after.run_reaches(other, run, checkpoint)
        and after.was_reported_as_carried(other, run) == before.was_reported_as_carried(other, run)
    }
  }

  prove every other: BuildId, run: RunId, checkpoint: Int {
    if after.fresh_run_is_sure_of(other, run, checkpoint) {
      before.fresh_run_is_sure_of(other, run, checkpoint)
    }
  }

  prove every other: BuildId {
    if before.has_true_sightings(other) { after.has_true_sightings(other) }
  }

  prove every other: BuildId {
    if before.has_true_tallies(other) { after.has_true_tallies(other) }
  }

  prove every other: BuildId {
    if before.has_true_carried_runs(other) { after.has_true_carried_runs(other) }
  }
}

// A fresh run is sure of just what it was counted for.
proof fn fresh_run_keeps_counts(before: State, after: State, build: BuildId, id: RunId) {
  require before.has_true_counts(), adds_one_run(before, after, build, id)
  require identical(after.carries, before.carries)
  require every other: BuildId, checkpoint: Int {
    after.evidence.is_known(other, checkpoint) == before.evidence.is_known(other, checkpoint)
  }

  require every other: BuildId, settings: Digest {
    (other == build and settings == id.settings)
      or identical(
        after.evidence.tallies.row((other, settings)),
        before.evidence.tallies.row((other, settings)),
      )
  }

  require after.evidence.tallies.row((build, id.settings)) is some(tally)
    and tally.runs > 0
    and id.settings[..] == sha256.sha256_of(tally.settings.text)
  require every key: (BuildId, Checkpoint) {
    key.0 == build or after.evidence.sightings.row(key) == before.evidence.sightings.row(key)
  }

  require every checkpoint: Checkpoint {
    counted = before.evidence.runs_reaching(build, checkpoint)
      + Int(after.run_reaches(build, id, checkpoint))
    after.evidence.runs_reaching(build, checkpoint) == min(counted, evidence.common)
  }

  require every checkpoint: Checkpoint {
    if after.evidence.sightings.row((build, checkpoint)) is some(sighting) {
      sighting.first == (before.evidence.sightings.row((build, checkpoint))?.first else id)
    }
  }

  claim after.has_true_counts()

  prove not after.was_reported_as_carried(build, id)
  prove every other: BuildId, run: RunId, checkpoint: Int {
    if before.run_reaches(other, run, checkpoint) {
      after.run_reaches(other, run, checkpoint) and not (other == build and run == id)
    }
  }

  prove every other: BuildId, run: RunId, checkpoint: Int {
    if after.fresh_run_is_sure_of(other, run, checkpoint) {
      before.fresh_run_is_sure_of(other, run, checkpoint)
        or (other == build and run == id and after.run_reaches(build, id, checkpoint))
    }
  }

  prove after.has_true_sightings(build)
  prove every other: BuildId {
    if before.has_true_sightings(other) { after.has_true_sightings(other) }
  }

  prove every other: BuildId {
    if before.has_true_tallies(other) { after.has_true_tallies(other) }
  }

  prove every other: BuildId {
    if before.has_true_carried_runs(other) { after.has_true_carried_runs(other) }
  }
}

// ## Sweeps

spec fn State.has_no_rows(self, build: BuildId) -> Bool {
  @catalogs.row(build) is none
    and (every id: Digest { @layouts.row((build, id)) is none })
    and (every id: Digest { @evidence.tallies.row((build, id)) is none })
    and (every id: RunId { @runs.row((build, id)) is none })
    and (every id: RunId { @carries.reported.row((build, id)) is none })
    and (every checkpoint: Checkpoint { @evidence.sightings.row((build, checkpoint)) is none })
    and (every checkpoint: Checkpoint { @seen.witnesses.row((build, checkpoint)) is none })
    and every checkpoint: Int { not @evidence.is_known(build, checkpoint) }
}

// The swept build is either still marked as dropped or is empty, and the other builds' rows weren't
// touched.
proof fn sweep_keeps_validity(before: State, after: State, swept: BuildId) {
  require if before.has_distinct_builds() { after.has_distinct_builds() }
  require after.dropped.row(swept) is not none or after.has_no_rows(swept)
  require every other: BuildId {
    other == swept or after.dropped.row(other) == before.dropped.row(other)
  }

  require every other: BuildId {
    other == swept or identical(after.catalogs.row(other), before.catalogs.row(other))
  }

  require every key: (BuildId, Digest) {
    key.0 == swept or identical(after.layouts.row(key), before.layouts.row(key))
  }

  require every key: (BuildId, RunId) {
    key.0 == swept or identical(after.runs.row(key), before.runs.row(key))
  }

  require every key: (BuildId, RunId) {
    key.0 == swept or identical(after.carries.reported.row(key), before.carries.reported.row(key))
  }

  require every key: (BuildId, Checkpoint) {
    key.0 == swept or after.seen.witnesses.row(key) == before.seen.witnesses.row(key)
  }

  require every other: BuildId {
    other == swept or after.evidence.agrees_with(before.evidence, other)
  }

  require every other: BuildId, checkpoint: Int {
    other == swept
      or after.evidence.is_known(other, checkpoint) == before.evidence.is_known(other, checkpoint)
  }

  claim if before.is_valid() { after.is_valid() }
  claim every other: BuildId {
    if other != swept and before.has_true_witnesses(other) { after.has_true_witnesses(other) }
  }

  prove every other: BuildId, id: RunId, checkpoint: Int {
    other == swept
      or after.run_reaches(other, id, checkpoint) == before.run_reaches(other, id, checkpoint)
  }

  prove every other: BuildId {
    if other != swept and before.has_true_sightings(other) { after.has_true_sightings(other) }
  }

  prove every other: BuildId {
    if other != swept and before.has_true_carried_runs(other) { after.has_true_carried_runs(other) }
  }
}
