// The requests that only read. Each reply is made from the state at one moment.
import ./run { RunId }
import ./state { State }
import ./terms { BuildId, BuildName, CheckpointName }

pub type Query = rare(BuildName)

pub fn answer(state: State, query: Query) -> Text {
  match query {
    :rare(name) => listing(rare_checkpoints(state, state.build(name)))
  }
}

fn listing(lines: [Text]) -> Text {
  var reply = "OK {lines.size}\n"
  for line in lines { reply.add("{line}\n") }

  reply
}

// Rarest first. A checkpoint's name ends its line, since it may have spaces.
fn rare_checkpoints(state: State, build: BuildId) -> List<Text> {
  names = checkpoint_names(state, build)
  var rows = state.evidence.sightings.all().under(build).to_list()
  rows.retain(((_, sighting)) => sighting.is_rare())
  rows.sort_by(((_, sighting)) => sighting.runs)
  rows.map((((_, checkpoint), sighting)) => {
    "runs={sighting.runs} {how_to_rerun(state, build, sighting.first)} checkpoint={names[checkpoint]}"
  })
}

fn how_to_rerun(state: State, build: BuildId, id: RunId) -> Text {
  "seed={id.seed} settings={state.evidence.settings_of(build, id).text}"
}

fn checkpoint_names(state: State, build: BuildId) -> List<CheckpointName> {
  state.catalogs.get(build)?.names else panic("every build has a catalog")
}
