// What builds have carried from earlier ones. It's a copy, so nothing that happens to an earlier
// build afterward can change it.
import server/store
import ./generator { Settings }
import ./refusal { Refusal }
import ./run { RunId }
import ./terms { BuildId, BuildName, CheckpointName, Cost }

// The cost is the earlier build's.
pub data CarriedRun { id: RunId, settings: Settings, cost: Cost }

// A checkpoint that was seen on the earlier build. `run` is the index of the first carried run that
// counted for it, and it's flaky if no run was sure of it.
pub data Expected { name: CheckpointName, run: Size, is_flaky: Bool }

// The part of a carry that reports need, so that they never wait for the rest to be read.
pub data Origin { earlier: BuildName, ids: Set<RunId> }

// Reports wait while a carry is saved, so it's a few whole rows that are made beforehand, and
// frozen so that saving doesn't copy them. A row may have 64 MiB, which either list fits in but not
// both.
pub data Carry {
  origin: Frozen<Origin>,
  runs: Frozen<List<CarriedRun>>,  // In the order that SEEDS had.
  checkpoints: Frozen<List<Expected>>,
}

pub fn Carry.new(
  earlier: BuildName,
  take runs: List<CarriedRun>,
  take checkpoints: List<Expected>,
) -> Carry {
  claim identical(result.runs.value, old runs)
    and identical(result.checkpoints.value, old checkpoints)
  claim result.origin.earlier == earlier
  claim every id: RunId {
    result.origin.ids.has(id) == any run in old runs { run.id == id }
  }

  origin = Origin { earlier, ids: Set.of(runs.map(run => run.id)) }
  Carry { origin: Frozen.of(origin), runs: Frozen.of(runs), checkpoints: Frozen.of(checkpoints) }
}

pub type Carries {
  pub readonly origins: store.Table<BuildId, Frozen<Origin>> = store.Table(),
  pub readonly runs: store.Table<BuildId, Frozen<List<CarriedRun>>, store.OnDisk> = store.Table(),
  pub readonly checkpoints: store.Table<BuildId, Frozen<List<Expected>>, store.OnDisk> =
    store.Table(),
  // The runs whose first report was answered as carried. They have no tally to spell their
  // settings.
  pub readonly reported: store.Table<(BuildId, RunId), Settings, store.OnDisk> = store.Table(),
}

// The table keeps the name that it was first saved under, so that old data opens.
pub Carries is store.Tables { reported as "reruns" }

pub fn Carries.new() -> Carries { Carries {} }

pub spec fn Carries.holds(self, build: BuildId, carry: Carry) -> Bool {
  identical(@origins.row(build), some(carry.origin))
    and identical(@runs.row(build), some(carry.runs))
    and identical(@checkpoints.row(build), some(carry.checkpoints))
}

pub spec fn Carries.agrees_with(self, other: Carries, build: BuildId) -> Bool {
  identical(@origins.row(build), other.origins.row(build))
    and identical(@runs.row(build), other.runs.row(build))
    and identical(@checkpoints.row(build), other.checkpoints.row(build))
}

pub fn Carries.has_run(self, build: BuildId, id: RunId) -> Bool {
  claim result == (@origins.row(build) is some(saved) and saved.ids.has(id))

  @origins.get(build) is some(origin) and origin.ids.has(id)
}

// Returns how many runs the build carried, if it has carried from a build of that name.
pub fn Carries.count_from(self, build: BuildId, earlier: BuildName) -> Size? {
  origin = try @origins.get(build)
  if origin.earlier == earlier { origin.ids.size } else { none }
}

pub fn Carries.runs_of(self, build: BuildId) -> Frozen<List<CarriedRun>> {
  @runs.get(build) else fail Refusal.not_carried
}

pub fn Carries.checkpoints_of(self, build: BuildId) -> Frozen<List<Expected>> {
  @checkpoints.get(build) else fail Refusal.not_carried
}

pub fn Carries.add(edit self, build: BuildId, carry: Carry) {
  @origins.insert(build, carry.origin)
  @runs.put(build, carry.runs)
  @checkpoints.put(build, carry.checkpoints)
}

pub fn Carries.mark_reported(edit self, build: BuildId, id: RunId, settings: Settings) {
  claim identical(self, Carries { ..old self, reported: @reported })
  claim every key: (BuildId, RunId) {
    identical(
      @reported.row(key),
      if key == (build, id) { some(settings) } else { (old @reported).row(key) },
    )
  }

  @reported.put((build, id), settings)
}

// Removes up to `limit` of a build's reported runs, and returns how many went.
pub fn Carries.remove_some(edit self, build: BuildId, limit: Size) -> Int {
  @reported.remove_range(:under(build), limit).size
}

pub fn Carries.remove(edit self, build: BuildId) {
  @origins.remove(build)
  @runs.remove(build)
  @checkpoints.remove(build)
}
