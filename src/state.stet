// The stored data, and the changes that requests make to it. A change that fails is discarded
// whole.
import server/saved_state
import server/store
import ./catalog { Catalog }
import ./refusal { Refusal }
import ./terms { BuildName, CheckpointName }

const max_builds = 1_000

pub type State {
  pub readonly catalogs: store.Table<BuildName, Catalog, store.OnDisk> = store.Table(),
}

pub State is store.Tables

pub State is saved_state.Stored {
  fn rules(_before: State, _after: State, edit _tx: saved_state.Tx) {}
}

pub const database = saved_state.Database<State>.new()

// Adds a checkpoint list to a build, which may be new. Returns how many checkpoints the build has.
pub fn State.add_list(edit self, name: BuildName, list: [CheckpointName]) -> Size {
  if not @catalogs.has(name) and @catalogs.size() >= max_builds { fail Refusal.too_many_builds }
  var catalog = @catalogs.get(name) else Catalog()
  _ = catalog.add_list(list)
  listed = catalog.names.size
  @catalogs.put(name, catalog)
  listed
}
