// The stored data, and the changes that requests make to it. A change that fails is discarded
// whole.
import server/saved_state
import server/store
import ./catalog { Catalog }
import ./layout { Layout }
import ./refusal { Refusal }
import ./terms { BuildId, BuildName, CheckpointName, Digest }

const max_builds = 1_000
const max_lists = 1_000  // For one build.

pub type State {
  builds_ever: Int = 0,
  pub readonly builds: store.Table<BuildName, BuildId> = store.Table(),
  pub readonly catalogs: store.Table<BuildId, Catalog, store.OnDisk> = store.Table(),
  layouts: store.Table<(BuildId, Digest), Layout> = store.Table(),
}

pub State is store.Tables

pub State is saved_state.Stored {
  fn rules(_before: State, _after: State, edit _tx: saved_state.Tx) {}
}

pub const database = saved_state.Database<State>.new()

// Adds a checkpoint list to a build, which may be new, and returns the list's id.
pub fn State.add_list(edit self, name: BuildName, list: [CheckpointName]) -> Digest {
  build = @builds.get(name) else @add_build(name)
  id = layout.id_of(list)
  if @layouts.has((build, id)) { return id }
  if @layouts.count_under(build) >= max_lists { fail Refusal.too_many_lists }

  var catalog = @catalogs.get(build) else Catalog()
  @layouts.insert((build, id), Layout { checkpoints: catalog.add_list(list) })
  @catalogs.put(build, catalog)
  id
}

fn State.add_build(edit self, name: BuildName) -> BuildId {
  if @builds.size() >= max_builds { fail Refusal.too_many_builds }
  build = BuildId(@builds_ever)
  @builds_ever += 1
  @builds.insert(name, build)
  build
}
