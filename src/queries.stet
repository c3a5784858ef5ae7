// The requests that only read. Each reply is made from the state at one moment.
import ./budget { Budget }
import ./estimate { Yield }
import ./generator { Settings }
import ./handover
import ./outlook { Outlook }
import ./run { RunId }
import ./state { State }
import ./suite
import ./terms { BuildId, BuildName, Cost, Digest }

// These are the quick ones, which are all but SEEDS.
pub type Query =
  | builds
  | estimate(BuildName, more_runs: Size?)
  | settings(BuildName)
  | rare(BuildName)
  | due(BuildName)
  | missing(BuildName)
  | ceiling(BuildName)

pub fn answer(state: State, query: Query) -> Text {
  // Queries wait for each other, so none of them may choose seeds.
  claim suite.choose_seeds never called

  // An estimate is of the build that was asked for, whose counts agree with its runs.
  claim before outlook.of(source, build) {
    query is :estimate(name, _)
      and source.builds.row(name) == build
      and if state.is_valid() { source.is_valid_build(build) }
  }

  // What's missing is worked out for the build that was asked for, from all that its runs reached.
  claim before handover.missing(source, build) {
    query is :missing(name)
      and source.builds.row(name) == build
      and if state.is_valid() { source.has_true_witnesses(build) }
  }

  match query {
    :builds => listing(state.builds.all().keys().map(name => "build={name}"))
    :estimate(name, more_runs) => estimate_build(state, state.build(name), more_runs)
    :settings(name) => listing(ranked_settings(state, state.build(name)))
    :rare(name) => listing(rare_checkpoints(state, state.build(name)))
    :due(name) => listing(runs_still_due(state, state.build(name)))
    :missing(name) => listing(missing_checkpoints(state, state.build(name)))
    :ceiling(name) => ceiling_reply(state.ceilings.get(state.build(name)))
  }
}

pub fn seeds(state: State, name: BuildName, budget: Budget) -> Text {
  // The seeds are chosen from the build that was asked for.
  claim before suite.choose_seeds(source, build, _) { source.builds.row(name) == build }

  listing(seeds_to_rerun(state, state.build(name), budget))
}

pub fn ceiling_reply(ceiling: Cost?) -> Text {
  "OK ceiling={ceiling.map(cost => "{cost}") else "-"}\n"
}

fn listing(lines: [Text]) -> Text {
  var reply = "OK {lines.size}\n"
  for line in lines { reply.add("{line}\n") }

  reply
}

// The forecast is for as many runs again, unless another number is asked for.
fn estimate_build(state: State, build: BuildId, asked_runs: Size?) -> Text {
  Outlook { listed, reached, twice, yield, undiscovered } = outlook.of(state, build)
  more_runs = asked_runs else yield.runs
  expected_new = yield.new_per_run().map(pace => {
    estimate.expected_new(pace, undiscovered else panic("there are runs"), more_runs)
  })

  fields = [
    "listed={listed} reached={reached} {describe(yield)} twice={twice}",
    "undiscovered={undiscovered.map(left => "{left}") else "unknown"} more_runs={more_runs}",
    "expected_new={figure(expected_new)}",
  ]
  "OK {fields.join(" ")}\n"
}

// A choice of settings is credited with the checkpoints that one of its runs reached and no other
// run did, under any settings. What it found before other runs caught up no longer counts.
fn ranked_settings(state: State, build: BuildId) -> List<Text> {
  var credits = Map<Digest, Int>()
  for (_, sighting) in state.evidence.discoveries(build) {
    if sighting.runs == 1 { credits.increment(sighting.first.settings) }
  }

  var rows = List<(Text, Yield)>()
  for ((_, id), tally) in state.evidence.tallies.all().under(build).to_list() {
    yield = Yield { runs: tally.runs, cost: tally.cost, once: credits.get(id) else 0 }
    rows.push((tally.settings.text, yield))
  }

  // The cheapest discoveries come first. Ties go to the faster, and then to the less tried.
  rows.sort_by(((text, yield)) => {
    pace = yield.new_per_run() else panic("a tally has a run")
    (yield.cost_per_new() else F64.infinity(), -pace, yield.runs, text[..])
  })

  rows.map(((text, yield)) => "settings={text} {describe(yield)}")
}

fn describe(yield: Yield) -> Text {
  rates = "new_per_run={figure(yield.new_per_run())} cost_per_new={figure(yield.cost_per_new())}"
  "runs={yield.runs} cost={yield.cost} once={yield.once} {rates}"
}

// Rounds to four significant digits or a whole number, so that a tiny rate isn't shown as 0.
fn figure(estimated: F64?) -> Text {
  value = estimated else return "unknown"
  if value == 0.0 { return "0" }
  magnitude = value.log10().floor().to_int() else panic("an estimate is positive and finite")
  if magnitude >= 3 { return value.to_fixed(0) }
  rounded = value.to_fixed(3 - magnitude).to_float() else panic("it was just written as a number")
  rounded.without_exponent()
}

// Here and in the other listings, a checkpoint's name ends its line, since it may have spaces.
fn seeds_to_rerun(state: State, build: BuildId, budget: Budget) -> List<Text> {
  names = state.checkpoint_names(build)
  suite.choose_seeds(state, build, budget).map(kept => {
    run = state.saved_run(build, kept.id)
    details = "cost={run.cost} varies={run.varies} only={names[kept.only]}"
    "{how_to_rerun(state, build, kept.id)} {details}"
  })
}

// Rarest first.
fn rare_checkpoints(state: State, build: BuildId) -> List<Text> {
  names = state.checkpoint_names(build)
  var rows = state.evidence.discoveries(build)
  rows.retain(((_, sighting)) => sighting.is_rare())
  rows.sort_by(((_, sighting)) => sighting.runs)
  rows.map((((_, checkpoint), sighting)) => {
    "runs={sighting.runs} {how_to_rerun(state, build, sighting.first)} checkpoint={names[checkpoint]}"
  })
}

fn runs_still_due(state: State, build: BuildId) -> List<Text> {
  handover.due_runs(state, build).map(run => "{name_run(run.id, run.settings)} cost={run.cost}")
}

fn missing_checkpoints(state: State, build: BuildId) -> List<Text> {
  handover.missing(state, build).map(row => {
    "state={row.absence.name} {name_run(row.run.id, row.run.settings)} checkpoint={row.name}"
  })
}

fn how_to_rerun(state: State, build: BuildId, id: RunId) -> Text {
  name_run(id, state.settings_of(build, id))
}

fn name_run(id: RunId, settings: Settings) -> Text { "seed={id.seed} settings={settings.text}" }
