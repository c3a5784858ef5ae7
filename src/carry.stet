// What builds have carried from earlier ones. It's a copy, so nothing that happens to an earlier
// build afterward can change it.
import server/store
import ./generator { Settings }
import ./refusal { Refusal }
import ./run { RunId }
import ./terms { BuildId, BuildName, Cost }

// The cost is the earlier build's.
pub data CarriedRun { id: RunId, settings: Settings, cost: Cost }

// The earlier build's kept runs, in the order that SEEDS had.
pub data Manifest { runs: List<CarriedRun> }

// The part of a carry that reports need, so that they never wait for a manifest to be read.
pub data Origin { earlier: BuildName, ids: Set<RunId> }

// A carry takes two rows however large it is, since reports wait while it's saved. They're made
// beforehand, and frozen so that saving doesn't copy them.
pub data Carry { origin: Frozen<Origin>, manifest: Frozen<Manifest> }

pub fn Carry.new(earlier: BuildName, take manifest: Manifest) -> Carry {
  origin = Origin { earlier, ids: Set.of(manifest.runs.map(run => run.id)) }
  Carry { origin: Frozen.of(origin), manifest: Frozen.of(manifest) }
}

pub type Carries {
  pub readonly origins: store.Table<BuildId, Frozen<Origin>> = store.Table(),
  pub readonly manifests: store.Table<BuildId, Frozen<Manifest>, store.OnDisk> = store.Table(),
  // The runs whose first report was of a carried run. They have no tally to spell their settings.
  pub readonly reruns: store.Table<(BuildId, RunId), Settings, store.OnDisk> = store.Table(),
}

pub Carries is store.Tables

pub fn Carries.new() -> Carries { Carries {} }

pub fn Carries.has_run(self, build: BuildId, id: RunId) -> Bool {
  @origins.get(build) is some(origin) and origin.ids.has(id)
}

// Returns how many runs the build carried, if it has carried from a build of that name.
pub fn Carries.count_from(self, build: BuildId, earlier: BuildName) -> Size? {
  origin = try @origins.get(build)
  if origin.earlier == earlier { origin.ids.size } else { none }
}

pub fn Carries.add(edit self, build: BuildId, carry: Carry) {
  @origins.insert(build, carry.origin)
  @manifests.put(build, carry.manifest)
}

pub fn Carries.add_rerun(edit self, build: BuildId, id: RunId, settings: Settings) {
  @reruns.put((build, id), settings)
}

pub fn Carries.manifest(self, build: BuildId) -> Frozen<Manifest> {
  @manifests.get(build) else fail Refusal.not_carried
}

// Removes up to `limit` of a build's reruns, and returns how many went.
pub fn Carries.remove_some(edit self, build: BuildId, limit: Size) -> Int {
  @reruns.remove_range(:under(build), limit).size
}

pub fn Carries.remove(edit self, build: BuildId) {
  @origins.remove(build)
  @manifests.remove(build)
}
