// The stored data, and the changes that requests make to it. A change that fails is discarded
// whole.
part validity, proofs/state

import bitset { BitSet }
import sha256
import server/saved_state
import server/store
import ./carry { Carries, Carry }
import ./catalog { Catalog }
import ./evidence { Evidence }
import ./generator { Settings }
import ./layout { Layout }
import ./refusal { Refusal }
import ./run { Run, RunId }
import ./seen { Seen }
import ./terms { BuildId, BuildName, Checkpoint, CheckpointName, Cost, Digest, Seed }

const max_builds = 1_000
const max_lists = 1_000  // For one build.

pub type State {
  builds_ever: Int = 0,
  pub readonly builds: store.Table<BuildName, BuildId> = store.Table(),
  pub readonly catalogs: store.Table<BuildId, Catalog, store.OnDisk> = store.Table(),
  layouts: store.Table<(BuildId, Digest), Layout> = store.Table(),
  pub readonly runs: store.Table<(BuildId, RunId), Run, store.OnDisk> = store.Table(),
  pub readonly evidence: Evidence = Evidence(),
  pub readonly seen: Seen = Seen(),
  pub readonly carries: Carries = Carries(),
  pub readonly ceilings: store.Table<BuildId, Cost> = store.Table(),
  // The builds that have lost their names, and still have rows to be removed.
  pub readonly dropped: store.Table<BuildId, BuildName> = store.Table(),
}

// `seen` grew out of a shortlist that the seeds were once chosen from. It keeps that name on disk,
// so that old data opens.
pub State is store.Tables { seen as "shortlist" }

pub State is saved_state.Stored {
  // This runs after every change, and nothing is saved if a rule is broken.
  fn rules(before: State, after: State, edit tx: saved_state.Tx) {
    runs_are_kept = after.runs.all_changes(before.runs, ((build, _), _, run) => {
      run is not none or before.dropped.has(build)
    })

    kept = tx.keeps_rule("a run is only forgotten once its build has been dropped", runs_are_kept)
    proved require kept

    // These hold of every change, including any that's added later.
    if not tx.skips_proof {
      proved require if before.is_valid() { after.is_valid() }
      proved require if before.is_valid() { lists_keep_their_meaning(before, after) }
      proved require runs_lose_nothing(before, after)
      proved require carries_never_change(before, after)
      proved require ceilings_change_alone(before, after)
      proved require only_new_runs_are_evidence(before, after)
    }
  }
}

pub const database = saved_state.Database<State>.new()

pub fn State.new() -> State {
  claim result.is_valid()

  State {}
}

pub fn State.build(self, name: BuildName) -> BuildId {
  claim if @builds.row(name) is some(build) { succeeds and result == build } else { fails }

  @builds.get(name) else fail Refusal.no_build
}

// ## Checkpoint lists

// The names of a build's checkpoints, by their numbers.
pub spec fn State.listed(self, build: BuildId) -> [CheckpointName] {
  if @catalogs.row(build) is some(catalog) { catalog.names } else { [] }
}

pub fn State.checkpoint_names(self, build: BuildId) -> List<CheckpointName> {
  @catalogs.get(build)?.names else panic("every build has a catalog")
}

// The names that a saved list gives its positions. Both tables are needed to say.
spec fn State.saved_list(self, build: BuildId, id: Digest) -> [CheckpointName]? {
  layout = try @layouts.row((build, id))
  layout.names_in(@listed(build))
}

spec fn State.quotas_allow_list(self, name: BuildName, size: Int) -> Bool {
  match @builds.row(name) {
    some(build) => @layouts.count_in(:under(build)) < max_lists
      and @listed(build).size + size <= terms.max_checkpoints
    none => @builds.count_in(:all) < max_builds and size <= terms.max_checkpoints
  }
}

// Adds a checkpoint list to a build, which may be new, and returns the list's id.
pub fn State.add_list(edit self, name: BuildName, list: [CheckpointName]) -> Digest {
  claim if succeeds { layout.is_id_of(result, list) }

  // The list is saved under that id and the build that was named, with the name that the worker
  // sent at each position. If the id was already taken, it's by a list that has the same hash.
  claim if succeeds and (old self).is_valid() {
    @builds.row(name) is some(build)
      and @saved_list(build, result) is some(saved)
      and layout.is_id_of(result, saved)
      and ((old @layouts).row((build, result)) is not none or saved == list)
  }

  // No build gains a checkpoint that wasn't listed for it.
  claim every build: BuildId {
    if succeeds {
      every number in (old self).listed(build).size..@listed(build).size {
        @builds.row(name) == build and list.has(@listed(build)[number])
      }
    }
  }

  // A new build has nothing from an earlier one, even of the same name.
  claim if succeeds and (old self).is_valid() and (old @builds).row(name) is none {
    @builds.row(name) is some(build)
      and (old self).listed(build).size == 0
      and (every id: Digest { id == result or @layouts.row((build, id)) is none })
      and (every id: RunId { @runs.row((build, id)) is none })
      and @carries.origins.row(build) is none
      and @ceilings.row(build) is none
  }

  // It's only refused at a limit.
  claim if (old self).is_valid() and (old self).quotas_allow_list(name, list.size) { succeeds }

  claim if succeeds and (old self).is_valid() { @is_valid() }

  build = @builds.get(name) else @add_build(name)
  id = layout.id_of(list)
  if @layouts.has((build, id)) { return id }
  if @layouts.count_under(build) >= max_lists { fail Refusal.too_many_lists }

  var catalog = @catalogs.get(build) else Catalog()
  @layouts.insert((build, id), Layout { checkpoints: catalog.add_list(list) })
  @catalogs.put(build, catalog)
  id
}

fn State.add_build(edit self, name: BuildName) -> BuildId {
  if @builds.size() >= max_builds { fail Refusal.too_many_builds }
  build = BuildId(@builds_ever)
  @builds_ever += 1
  @builds.insert(name, build)
  build
}

// ## Runs

// What a worker says about a run. The positions are in the list with that id.
pub data Report { list: Digest, seed: Seed, cost: Cost, settings: Settings, positions: List<Size> }

pub type Novelty = fresh | carried | repeat

// A report's positions mean what its own list says, on the build that it names.
spec fn State.report_reaches(
  self,
  name: BuildName,
  report: Report,
  build: BuildId,
  checkpoint: Int,
) -> Bool {
  @builds.row(name) == build
    and @layouts.row((build, report.list)) is some(layout)
    and any position in report.positions {
      layout.checkpoints.get(position) is some(found) and found == checkpoint
    }
}

// **Merged by name.** A report reaches a checkpoint exactly when its own list has that checkpoint's
// name at one of its positions.
pub proof fn reports_are_read_by_name(state: State, name: BuildName, report: Report) {
  require state.is_valid()
  claim if state.builds.row(name) is some(build)
      and state.saved_list(build, report.list) is some(list) {
    every checkpoint, checkpoint_name in state.listed(build) {
      state.report_reaches(name, report, build, checkpoint)
        == any position in report.positions { list.get(position) == checkpoint_name }
    }
  }
}

pub spec fn State.run_reaches(self, build: BuildId, id: RunId, checkpoint: Int) -> Bool {
  @runs.row((build, id)) is some(run) and run.reached.has(checkpoint)
}

pub spec fn State.run_is_sure_of(self, build: BuildId, id: RunId, checkpoint: Int) -> Bool {
  @runs.row((build, id)) is some(run) and run.is_sure_of(checkpoint)
}

pub spec fn State.run_is_within(self, build: BuildId, id: RunId, cost: Int) -> Bool {
  @runs.row((build, id)) is some(run) and run.cost <= cost
}

pub spec fn State.is_assured(self, build: BuildId, checkpoint: Int) -> Bool {
  any id: RunId { @run_is_sure_of(build, id, checkpoint) }
}

// A run counts for what it's sure of, and for whatever it reached that no run is sure of.
pub spec fn State.run_counts_for(self, build: BuildId, id: RunId, checkpoint: Int) -> Bool {
  @run_is_sure_of(build, id, checkpoint)
    or (@run_reaches(build, id, checkpoint) and not @is_assured(build, checkpoint))
}

pub fn State.saved_run(self, build: BuildId, id: RunId) -> Run {
  @runs.get((build, id)) else panic("a chosen run is a recorded one")
}

// Returns the settings that a recorded run was made with.
pub fn State.settings_of(self, build: BuildId, id: RunId) -> Settings {
  @evidence.tallies.get((build, id.settings))?.settings
    else @carries.reported.get((build, id))
    else panic("a run was reported as carried, or its settings have a tally")
}

pub fn State.add_report(edit self, name: BuildName, report: Report) -> Novelty {
  // A report is a repeat unless its seed and settings are new to the build, and then they never are
  // again. A new one is fresh only if the build hasn't carried it.
  spec reported = RunId { settings: report.settings.id(), seed: report.seed }
  claim if succeeds {
    (old @builds).row(name) is some(build)
      and (result is not :repeat) == ((old @runs).row((build, reported)) is none)
      and (result is :repeat or (result is :carried) == (old @carries).has_run(build, reported))
      and @runs.row((build, reported)) is not none
  }

  claim every key: (BuildId, RunId) {
    if (old @runs).row(key) is not none { @runs.row(key) is not none }
  }

  // A report is accepted exactly when it's on one of its build's lists, with every position in that
  // list, unless it's a fresh run whose settings would go over the quota.
  claim succeeds
    == ((old @builds).row(name) is some(build)
      and (old @layouts).row((build, report.list)) is some(layout)
      and (every position in report.positions { position < layout.checkpoints.size })
      and ((old @runs).row((build, reported)) is not none
        or (old @carries).has_run(build, reported)
        or (old @evidence).quota_allows(build, reported.settings)))

  claim if succeeds and result is not :repeat and (old @builds).row(name) is some(build) {
    @runs.row((build, reported)) is some(run) and run.cost == report.cost and not run.varies
  }

  // A repeat is never evidence.
  claim if succeeds and result is :repeat { identical(@evidence, old @evidence) }

  // Nor is a carried run. It only makes what it reached known, which no other report does.
  claim if succeeds and result is :carried {
    identical(@evidence.sightings, old @evidence.sightings)
      and identical(@evidence.tallies, old @evidence.tallies)
  }

  claim every build: BuildId, checkpoint: Int {
    if succeeds {
      @evidence.is_known(build, checkpoint)
        == ((old @evidence).is_known(build, checkpoint)
          or (result is :carried and (old self).report_reaches(name, report, build, checkpoint)))
    }
  }

  // The report's run gains just what it reached, and no run loses anything.
  claim every build: BuildId, id: RunId, checkpoint: Int {
    if succeeds {
      @run_reaches(build, id, checkpoint)
        == ((old self).run_reaches(build, id, checkpoint)
          or (id == reported and (old self).report_reaches(name, report, build, checkpoint)))
    }
  }

  // The report's run is sure of just what this report and all of its earlier ones reached. What
  // other runs are sure of doesn't change.
  claim every build: BuildId, id: RunId, checkpoint: Int {
    if succeeds {
      was_sure = (old self).run_is_sure_of(build, id, checkpoint)
      is_own = (old @builds).row(name) == build and id == reported
      @run_is_sure_of(build, id, checkpoint)
        == if is_own {
          (result is not :repeat or was_sure)
            and (old self).report_reaches(name, report, build, checkpoint)
        } else {
          was_sure
        }
    }
  }

  // A fresh report counts once for each checkpoint that it reached on its own build, until that one
  // is common.
  claim every build: BuildId, checkpoint: Checkpoint {
    if succeeds and result is :fresh {
      before = (old @evidence).runs_reaching(build, checkpoint)
      counted = Int((old self).report_reaches(name, report, build, checkpoint))
      @evidence.runs_reaching(build, checkpoint) == min(before + counted, evidence.common)
    }
  }

  // It adds one run and its cost to its own settings' totals, and nothing to any others.
  claim every build: BuildId, settings: Digest {
    if succeeds and result is :fresh {
      is_own = (old @builds).row(name) == build and settings == reported.settings
      added_runs = @evidence.runs_with(build, settings) - (old @evidence).runs_with(build, settings)
      added_cost = @evidence.cost_with(build, settings) - (old @evidence).cost_with(build, settings)
      added_runs == Int(is_own) and added_cost == if is_own { report.cost } else { 0 }
    }
  }

  claim every build: BuildId {
    if succeeds and (old self).has_true_witnesses(build) { @has_true_witnesses(build) }
  }

  claim if succeeds and (old self).is_valid() { @is_valid() } by {
    if (old @builds).row(name) is some(build) {
      match result {
        :repeat => repeat_keeps_counts(old self, self, build, reported)
        :carried => carried_run_keeps_counts(old self, self, build, reported)
        :fresh => fresh_run_keeps_counts(old self, self, build, reported)
      }
    }
  }

  build = @build(name)
  reached = @layouts.read((build, report.list), layout => layout.checkpoints_at(report.positions))
    else fail Refusal.no_list

  // The list isn't part of a run's id, so a repeat on another list is still a repeat.
  id = RunId { settings: report.settings.id(), seed: report.seed }
  if @runs.get((build, id)) is some(earlier) {
    @add_repeat(build, id, earlier, reached)
    :repeat
  } else if @carries.has_run(build, id) {
    @add_carried(build, id, report, reached)
    :carried
  } else {
    @add_fresh(build, id, report, reached)
    :fresh
  }
}

// This and the next three are inline so that the proofs of `add_report` can see what they do.
inline fn State.add_repeat(edit self, build: BuildId, id: RunId, earlier: Run, reached: BitSet) {
  var run = earlier
  if run.add_repeat(reached) { @runs.put((build, id), run) }

  // What it reached is no evidence, but it has been seen, so it's no longer missing.
  if not earlier.reached.unpack().has_all(reached) { @seen.add(build, id, reached) }
}

// It was picked for reaching what's rare, so counting it would promise too many discoveries.
inline fn State.add_carried(edit self, build: BuildId, id: RunId, report: Report, reached: BitSet) {
  @save_new_run(build, id, report.cost, reached)
  @carries.mark_reported(build, id, report.settings)
  @evidence.add_known(build, reached)
}

inline fn State.add_fresh(edit self, build: BuildId, id: RunId, report: Report, reached: BitSet) {
  @save_new_run(build, id, report.cost, reached)
  @evidence.count_run(build, id, report.settings, report.cost)
  @evidence.count_sightings(build, id, reached)
}

inline fn State.save_new_run(edit self, build: BuildId, id: RunId, cost: Cost, reached: BitSet) {
  @runs.insert((build, id), Run(cost, reached))
  @seen.add(build, id, reached)
}

// ## Carrying

pub data CarryBuilds { build: BuildId, earlier: BuildId }

// `done` is for a request that has been carried out before, and has the number of runs.
pub type CarryCheck = done(count: Size) | allowed(CarryBuilds)

pub fn State.check_carry(self, name: BuildName, earlier: BuildName) -> CarryCheck {
  claim if succeeds and result is :allowed(builds) {
    @builds.row(name) == builds.build
      and @builds.row(earlier) == builds.earlier
      and name != earlier
      and @carries.origins.row(builds.build) is none
  }

  claim if succeeds and result is :done(count) {
    @builds.row(name) is some(build)
      and @carries.origins.row(build) is some(origin)
      and origin.earlier == earlier
      and origin.ids.size == count
  }

  // It's only refused if it's a new request, and a build is missing, the same or has carried.
  claim succeeds
    == (@builds.row(name) is some(build) and match @carries.origins.row(build) {
      some(origin) => origin.earlier == earlier
      none => @builds.row(earlier) is not none and name != earlier
    })

  build = @build(name)
  if @carries.count_from(build, earlier) is some(count) { return :done(count) }
  builds = CarryBuilds { build, earlier: @build(earlier) }
  if name == earlier { fail Refusal.same_build }
  if @carries.origins.has(build) { fail Refusal.already_carried }
  :allowed(builds)
}

// Saves a carry that was made for `builds`, and returns how many runs the build has carried. Other
// changes went on while it was made, so the request is checked again.
pub fn State.add_carry(edit self, name: BuildName, builds: CarryBuilds, carry: Carry) -> Size {
  // The build's first carry is saved whole, and any later one changes nothing.
  claim if succeeds {
    @builds.row(name) is some(build)
      and if (old @carries).origins.row(build) is none {
        @carries.holds(build, carry) and result == carry.origin.ids.size
      } else {
        identical(self, old self)
      }
  }

  // It's no report, so the build's runs and counts stay as they were.
  claim identical(self, State { ..old self, carries: @carries })
  claim if succeeds and (old self).is_valid() { @is_valid() }

  match @check_carry(name, carry.origin.earlier) {
    :done(count) => count
    :allowed(current) => {
      // One of them was dropped, and a new build has its name.
      if current != builds { fail Refusal.no_build }
      @carries.add(builds.build, carry)
      carry.origin.ids.size
    }
  }
}

// ## Ceilings

// Sets a build's ceiling, or removes it. Only SEEDS and CARRY act on it, as they choose their runs.
pub fn State.set_ceiling(edit self, name: BuildName, ceiling: Cost?) {
  claim succeeds == ((old @builds).row(name) is not none)

  // The build that was named gets just that ceiling, and nothing else changes.
  claim every build: BuildId {
    if succeeds {
      @ceilings.row(build)
        == if @builds.row(name) == build { ceiling } else { (old @ceilings).row(build) }
    }
  }

  claim identical(self, State { ..old self, ceilings: @ceilings })

  build = @build(name)
  match ceiling {
    some(cost) => @ceilings.put(build, cost)
    none => @ceilings.remove(build)
  }
}

// ## Dropping a build

// The name is free at once. A build that takes it gets a new id, so it sees none of the old rows.
pub fn State.drop_build(edit self, name: BuildName) {
  claim succeeds == ((old @builds).row(name) is not none)
  claim if succeeds { @builds.row(name) is none }

  // No other build is touched.
  claim every other: BuildName {
    other == name or @builds.row(other) == (old @builds).row(other)
  }

  claim every build: BuildId {
    (old @builds).row(name) == build or @dropped.row(build) == (old @dropped).row(build)
  }

  @dropped.insert(@build(name), name)
  @builds.remove(name)
}

// Removes up to `limit` rows of a dropped build from each table.
pub fn State.sweep(edit self, limit: Size) {
  require limit > 0
  claim if (old self).is_valid() { @is_valid() }
  claim every build: BuildId {
    if (old @dropped).row(build) is none and (old self).has_true_witnesses(build) {
      @has_true_witnesses(build)
    }
  }

  [build] = @dropped.all().limit(1).keys() else return
  removed = @layouts.remove_range(:under(build), limit).size
    + @runs.remove_range(:under(build), limit).size
    + @evidence.remove_some(build, limit)
    + @seen.remove_some(build, limit)
    + @carries.remove_some(build, limit)
  if removed == 0 {
    @catalogs.remove(build)
    @carries.remove(build)
    @ceilings.remove(build)
    @dropped.remove(build)
  }

  proof sweep_keeps_validity(old self, self, build)
}
