// Compares the replies with a plain model that keeps every report, by its checkpoints' names.
import codec
import random
import sha256
import ./budget { Budget }
import ./handover
import ./protocol
import ./queries
import ./state { State }

// A wide list's runs don't all fit in this, so some are read again.
const small_budget = Budget(200)

// There are few of each thing, so that reports often overlap.
type SmallSeed = Int where 0 <= it < 5
type BuildChoice = nightly | weekly
type ListChoice = first | reordered | overlapping | wide | wide_reversed

// A report reaches some of its list's first four positions, and then those of `stretch`.
data Stretch { start: u8, size: u8 }

data Sent {
  list: ListChoice,
  seed: SmallSeed,
  settings: Spelling,
  cost: u8,
  hits: [Bool; 4],
  stretch: Stretch?,
}

type Step =
  | report(BuildChoice, Sent)
  | list(BuildChoice, ListChoice)
  | carry(BuildChoice, earlier: BuildChoice)
  | ceiling(BuildChoice, u8?)
  | drop(BuildChoice)
  | sweep

// The wide lists take several words of a BitSet, and have numbers that don't fit in a byte. A name
// in a short list gets a high number if a wide one was sent first.
fn ListChoice.names(self) -> List<Text> {
  match self {
    :first => ["a", "b", "c", "d"]
    :reordered => ["d", "c", "a", "b"]
    :overlapping => ["e", "a", "f", "g"]
    :wide => List.filled_by(260, i => if i == 64 { "a" } else { "w{i}" })
    :wide_reversed => ListChoice.wide.names().reversed()
  }
}

fn Sent.positions(self) -> List<Int> {
  var positions: List<Int> = [0, 1, 2, 3].filter(position => @hits[position])
  if @stretch is some(stretch) {
    size = @list.names().size
    for i in 0..Int(stretch.size) { positions.push((stretch.start + i) % size) }
  }

  positions
}

table Spelling | sent: Str | meant: Str {
  plain        | "-"       | "-"
  sorted       | "x=1,y=2" | "x=1,y=2"
  unsorted     | "y=2,x=1" | "x=1,y=2"
  swapped      | "y=1,x=2" | "x=2,y=1"
  shorter      | "x=1"     | "x=1"
}

fn Sent.run(self) -> Text { "seed={@seed} settings={@settings.meant}" }

type Answer = fresh | carried | repeat

data Heard { run: Text, settings: Text, cost: Int, reached: Set<Text>, answer: Answer }

// An earlier build's SEEDS at a carry, and all of the reports that it had by then.
data Carried { earlier: Text, kept: List<Text>, heard: List<Heard> }

// All that one build has been told since it was last dropped.
data Model {
  name: Text,
  lists: List<ListChoice> = [],
  heard: List<Heard> = [],
  carried: Carried? = none,
  ceiling: Int? = none,
}

fn Model.listed(self) -> List<Text> { Set.of(@lists.flat_map(list => list.names())).keys() }

fn Model.fresh_reports(self) -> List<Heard> { @heard.filter(report => report.answer is :fresh) }

fn Model.known(self) -> Set<Text> {
  Set.of(@heard.filter(report => report.answer is :carried).flat_map(it => it.reached.keys()))
}

// The fresh reports, as if none of them had reached anything that's known.
fn Model.evidence(self) -> List<Heard> {
  known = @known()
  @fresh_reports().map(report => Heard { ..report, reached: report.reached.difference(known) })
}

fn Model.has_heard(self, run: Str) -> Bool { @heard.any(report => report.run == run) }

fn Model.cost_of(self, run: Str) -> Int {
  @heard.first_where(report => report.run == run)?.cost else panic("it was reported")
}

fn count_reaching(reports: [Heard], name: Str) -> Int {
  reports.count(report => report.reached.has(name))
}

// ## Checking the replies

fn ask(state: State, request: Str) -> List<Text> {
  reply = match protocol.parse(request) {
    some(:query(query)) => queries.answer(state, query)
    some(:seeds(build)) => queries.seeds(state, build, small_budget)
    else => panic("it's a query")
  }

  reply.lines().map(line => copy line)
}

fn listing(state: State, request: Str) -> List<Text> {
  lines = ask(state, request)
  expect lines[0] == "OK {lines.size - 1}"
  lines[1..]
}

// Returns the value of one of a line's `key=value` words.
fn field(line: Str, key: Str) -> Text {
  values = line.words().filter_map(word => word.strip_prefix("{key}="))
  [value] = values else panic("a line has each field once")
  value
}

// A figure has four significant digits, and is unknown if there's nothing to divide by.
fn check_figure(line: Str, key: Str, amount: F64, divisor: Int) {
  shown = field(line, key)
  if divisor == 0 {
    expect shown == "unknown"
  } else {
    exact = amount / F64(divisor)
    expect shown.to_float() is some(value) and (value - exact).abs() <= exact * 0.000_501
  }
}

// Some runs, and how many checkpoints one of them reached and no other run did.
data Totals { runs: Int, cost: Int, once: Int }

fn totals_of(runs: [Heard], firsts: [Heard]) -> Totals {
  Totals {
    runs: runs.size,
    cost: runs.sum(run => run.cost),
    once: runs.sum(run => run.reached.count(name => count_reaching(firsts, name) == 1)),
  }
}

fn check_totals(line: Str, totals: Totals) {
  expect line.contains(" runs={totals.runs} cost={totals.cost} once={totals.once} ")
  check_figure(line, "new_per_run", F64(totals.once), totals.runs)
  check_figure(line, "cost_per_new", F64(totals.cost), totals.once)
}

// This follows the table in README.md.
fn check_estimate(state: State, model: Model) {
  listed = model.listed()
  firsts = model.evidence()
  known = model.known()
  counts = listed.filter(name => not known.has(name)).map(name => count_reaching(firsts, name))
  totals = totals_of(firsts, firsts)
  twice = counts.count(n => n == 2)
  unreached = counts.count(n => n == 0)
  var left = 0
  while left < unreached and left * 2 * max(twice, 1) < totals.once * totals.once { left += 1 }

  for (asked, more_runs) in [("", firsts.size), ("1", 1), ("1000000", 1_000_000)] {
    [line] = ask(state, "ESTIMATE {model.name} {asked}") else panic("an estimate is one line")
    expect line.starts_with("OK listed={listed.size} reached={listed.size - unreached} ")
    check_totals(line, totals)
    undiscovered = if firsts.is_empty() { "unknown" } else { "{left}" }
    expect line.contains(" twice={twice} undiscovered={undiscovered} more_runs={more_runs} ")
    if firsts.is_empty() {
      expect line.ends_with(" expected_new=unknown")
      continue
    }

    at_this_pace = F64(totals.once * more_runs) / F64(totals.runs)
    found = if left == 0 { 0.0 } else { F64(left) * (1.0 - (-at_this_pace / F64(left)).exp()) }
    check_figure(line, "expected_new", found, 1)

    // Rule 5 holds of the figures as they're shown, after rounding.
    for key in ["undiscovered", "expected_new"] {
      shown = field(line, key).to_float() else panic("there are runs")
      expect shown <= F64(unreached)
      expect shown > 0.0 or not (counts.has(1) and counts.has(0))
    }
  }
}

// Compares the rates exactly, by multiplying out their divisors.
fn ranks_above(a: Totals, b: Totals) -> Bool {
  if (a.once == 0) != (b.once == 0) { return b.once == 0 }
  if a.cost * b.once != b.cost * a.once { return a.cost * b.once < b.cost * a.once }
  if a.once * b.runs != b.once * a.runs { return a.once * b.runs > b.once * a.runs }
  a.runs < b.runs
}

fn check_settings(state: State, model: Model) {
  firsts = model.evidence()
  lines = listing(state, "SETTINGS {model.name}")
  ranking = lines.map(line => field(line, "settings"))
  expect ranking.sorted() == Set.of(firsts.map(run => run.settings)).keys().sorted()

  totals = ranking.map(settings => totals_of(firsts.filter(it => it.settings == settings), firsts))
  for i, line in lines { check_totals(line, totals[i]) }

  for i in 1..lines.size {
    expect not ranks_above(totals[i], totals[i - 1])
    expect ranks_above(totals[i - 1], totals[i]) or ranking[i - 1] < ranking[i]
  }
}

fn check_rare(state: State, model: Model) {
  firsts = model.evidence()
  var expected = List<Text>()
  for name in model.listed() {
    earliest = firsts.first_where(report => report.reached.has(name)) else continue
    runs = count_reaching(firsts, name)
    if runs <= 5 {
      expected.push("runs={runs} {earliest.run} checkpoint={name}")
    }
  }

  lines = listing(state, "RARE {model.name}")
  expect lines.sorted() == expected.sorted()
  expect lines.map(line => field(line, "runs")).is_sorted()
}

fn what_runs_are_sure_of(heard: [Heard]) -> Map<Text, Set<Text>> {
  var sure = Map<Text, Set<Text>>()
  for report in heard {
    sure[report.run] = report.reached.intersection(sure.get(report.run) else report.reached)
  }

  sure
}

// The checkpoints that each run counts for. They're those that every one of its reports reached,
// and of the others that it ever reached, those that no run is sure of.
fn what_runs_count_for(heard: [Heard]) -> Map<Text, Set<Text>> {
  sure = what_runs_are_sure_of(heard)
  var counted = copy sure
  for report in heard {
    for name in report.reached {
      if not sure.any((_, names) => names.has(name)) { counted[report.run].add(name) }
    }
  }

  counted
}

fn run_of(line: Str) -> Text {
  "seed={field(line, "seed")} settings={field(line, "settings")}"
}

fn check_seeds(state: State, model: Model) {
  lines = listing(state, "SEEDS {model.name}")
  kept = lines.map(line => run_of(line))
  counted = what_runs_count_for(model.heard)
  for name in model.listed() {
    expect kept.any(run => counted[run].has(name)) == (count_reaching(model.heard, name) > 0)
  }

  for i, line in lines {
    only = field(line, "only")
    expect kept.filter(run => counted[run].has(only)) == [kept[i]]
    own = model.heard.filter(report => report.run == kept[i])
    varies = own.any(report => report.reached != own[0].reached)
    expect line == "{kept[i]} cost={own[0].cost} varies={varies} only={only}"
  }

  check_no_cheaper_stand_in(model, counted, kept)
  check_order_of_seeds(kept.map(run => counted[run]))
  if model.ceiling is some(ceiling) { check_slow_seeds(model, ceiling, counted, lines) }
}

// No cheaper run counts for all that a kept one adds to the rest of the list.
fn check_no_cheaper_stand_in(model: Model, counted: Map<Text, Set<Text>>, kept: [Text]) {
  for run in kept {
    var adds = copy counted[run]
    for other in kept {
      if other != run { adds = adds.difference(counted[other]) }
    }

    for other, names in counted {
      expect not names.has_all(adds) or model.cost_of(other) >= model.cost_of(run)
    }
  }
}

// A run over the ceiling is only kept for a checkpoint that no run within it counts for, and a
// list without any run that slow would have left out some checkpoint.
fn check_slow_seeds(model: Model, ceiling: Int, counted: Map<Text, Set<Text>>, lines: [Text]) {
  for line in lines {
    cost = model.cost_of(run_of(line))
    if cost <= ceiling { continue }
    expect not counted_up_to(model, counted, ceiling).has(field(line, "only"))
    quicker = counted_up_to(model, counted, cost - 1)
    expect counted.any((_, names) => not quicker.has_all(names))
  }
}

fn counted_up_to(model: Model, counted: Map<Text, Set<Text>>, cost: Int) -> Set<Text> {
  var names = Set<Text>()
  for run, own in counted {
    if model.cost_of(run) <= cost { names.add_all(own) }
  }

  names
}

fn check_ceiling(state: State, model: Model) {
  shown = model.ceiling.map(cost => "{cost}") else "-"
  expect ask(state, "CEILING {model.name}") == ["OK ceiling={shown}"]
}

// No run adds more to those above a line than that line's run does.
fn check_order_of_seeds(counted: [Set<Text>]) {
  var covered = Set<Text>()
  for i, run in counted {
    adds = counted[i..].map(later => later.difference(covered).size)
    expect adds[0] == adds.max()
    covered.add_all(run)
  }
}

fn check_due(state: State, model: Model, carried: Carried) {
  expected = carried.kept.filter(run => not model.has_heard(run)).map(run => {
    first = carried.heard.first_where(report => report.run == run) else panic("it was kept")
    "{run} cost={first.cost}"
  })

  expect listing(state, "DUE {model.name}") == expected
}

fn check_missing(state: State, model: Model, carried: Carried) {
  listed = model.listed()
  sure = what_runs_are_sure_of(carried.heard)
  counted = what_runs_count_for(carried.heard)
  var lines = List<Text>()
  for name in Set.of(carried.heard.flat_map(report => report.reached.keys())).keys().sorted() {
    if count_reaching(model.heard, name) > 0 { continue }
    run = carried.kept.first_where(it => counted[it].has(name)) else panic("SEEDS is complete")
    word = if not listed.has(name) {
      "gone"
    } else if not model.has_heard(run) {
      "due"
    } else if not sure.any((_, names) => names.has(name)) {
      "flaky"
    } else {
      "lost"
    }

    lines.push("state={word} {run} checkpoint={name}")
  }

  expected = ["lost", "flaky", "due", "gone"].flat_map(
    word => lines.filter(line => field(line, "state") == word)
  )
  expect listing(state, "MISSING {model.name}") == expected
}

fn check_carry(state: State, model: Model) {
  if model.carried is some(carried) {
    check_due(state, model, carried)
    check_missing(state, model, carried)
  } else {
    for query in ["DUE", "MISSING"] { expect ask(state, "{query} {model.name}") fails :not_carried }
  }
}

// Each step is for one build, but all of them are checked, in case it leaks into another.
fn check_replies(state: State, models: [Model]) {
  in_use = models.filter(model => not model.lists.is_empty())
  expect listing(state, "BUILDS") == in_use.map(model => "build={model.name}")
  for model in models {
    if model.lists.is_empty() {
      for query in ["ESTIMATE", "SETTINGS", "RARE", "SEEDS", "DUE", "MISSING", "CEILING"] {
        expect ask(state, "{query} {model.name}") fails :no_build
      }
    } else {
      check_estimate(state, model)
      check_settings(state, model)
      check_rare(state, model)
      check_seeds(state, model)
      check_carry(state, model)
      check_ceiling(state, model)
    }
  }
}

// ## Taking the steps

fn send_list(edit state: State, edit model: Model, list: ListChoice) {
  names = protocol.parse_list(list.names().map(name => copy name.bytes))
  expect codec.hex(state.add_list(protocol.parse_build(model.name), names)) == list_id(list)
  model.lists.push_unique(list)
}

fn list_id(list: ListChoice) -> Text { codec.hex(sha256.sha256("{list.names().join("\n")}\n")) }

// As a worker would, this only sends the list once the report has been refused for lack of it.
fn send_report(edit state: State, edit model: Model, sent: Sent) {
  positions = sent.positions()
  line = "RUN {model.name} {list_id(sent.list)} {sent.seed} {sent.cost} {sent.settings.sent} "
    + positions.map(position => "{position}").join(" ")
  some(:run(build, report)) = protocol.parse(line) else panic("it's a report")
  if model.lists.is_empty() {
    expect state.add_report(build, report) fails :no_build
    send_list(edit state, edit model, sent.list)
  } else if not model.lists.has(sent.list) {
    expect state.add_report(build, report) fails :no_list
    send_list(edit state, edit model, sent.list)
  }

  run = sent.run()
  is_carried = model.carried is some(carried) and carried.kept.has(run)
  answer: Answer = if model.has_heard(run) {
    :repeat
  } else if is_carried {
    :carried
  } else {
    :fresh
  }

  expect state.add_report(build, report).name == answer.name

  names = sent.list.names()
  reached = Set.of(positions.map(position => names[position]))
  model.heard.push(Heard { run, settings: sent.settings.meant, cost: sent.cost, reached, answer })
}

fn carry(edit state: State, name: Str, earlier: Str) -> Size {
  build = protocol.parse_build(name)
  match handover.plan(state, build, protocol.parse_build(earlier), small_budget) {
    :done(count) => count
    :save(builds, made) => state.add_carry(build, builds, made)
  }
}

fn send_carry(edit state: State, edit model: Model, earlier: Model) {
  if model.carried is some(carried) and carried.earlier == earlier.name {
    expect carry(edit state, model.name, earlier.name) == carried.kept.size
  } else if model.lists.is_empty() or earlier.lists.is_empty() {
    expect carry(edit state, model.name, earlier.name) fails :no_build
  } else if model.name == earlier.name {
    expect carry(edit state, model.name, earlier.name) fails :same_build
  } else {
    kept = listing(state, "SEEDS {earlier.name}").map(line => run_of(line))
    expect carry(edit state, model.name, earlier.name) == kept.size
    model.carried = Carried { earlier: earlier.name, kept, heard: earlier.heard }
  }
}

fn send_ceiling(edit state: State, edit model: Model, ceiling: u8?) {
  line = "CEILING {model.name} {ceiling.map(cost => "{cost}") else "-"}"
  some(:set_ceiling(build, parsed)) = protocol.parse(line) else panic("it sets a ceiling")
  if model.lists.is_empty() {
    expect state.set_ceiling(build, parsed) fails :no_build
  } else {
    state.set_ceiling(build, parsed)
    model.ceiling = ceiling.map(cost => Int(cost))
  }
}

fn take_step(edit state: State, edit models: List<Model>, step: Step) {
  match step {
    :report(build, sent) => send_report(edit state, edit models[Int(build)], sent)
    :list(build, list) => send_list(edit state, edit models[Int(build)], list)
    :carry(build, earlier) =>
      send_carry(edit state, edit models[Int(build)], copy models[Int(earlier)])
    :ceiling(build, ceiling) => send_ceiling(edit state, edit models[Int(build)], ceiling)
    :drop(build) => if models[Int(build)].lists.is_empty() {
      expect state.drop_build(protocol.parse_build(build.name)) fails :no_build
    } else {
      state.drop_build(protocol.parse_build(build.name))
      models[Int(build)] = Model { name: build.name }
    }
    :sweep => state.sweep(2)
  }
}

fn empty_models() -> List<Model> { BuildChoice.all.map(build => Model { name: build.name }) }

test "every reply agrees with a list of the reports" (steps: List<Step>) {
  var state = State.new(), models = empty_models()
  for step in steps {
    take_step(edit state, edit models, step)
    check_replies(state, models)
  }
}

fn random_report(edit rng: random.Rng) -> Sent {
  Sent {
    list: ListChoice.all[rng.below(ListChoice.all.size)],
    seed: SmallSeed(rng.below(5)),
    settings: Spelling.all[rng.below(Spelling.all.size)],
    cost: u8(rng.below(3)),  // So that settings often tie.
    hits: [rng.below(2) == 0, rng.below(4) == 0, rng.below(8) == 0, rng.below(16) == 0],
    stretch: Stretch { start: u8(rng.below(256)), size: u8(rng.below(1 << rng.below(8))) },
  }
}

// Generated steps are few, and drop a build too often for its checkpoints to become common.
test "the replies still agree after a long night on both builds" (seed: u64) {
  var state = State.new(), models = empty_models(), rng = random.new(seed)
  for done in 1..=120 {
    build = BuildChoice.all[rng.below(BuildChoice.all.size)]
    step: Step = if done == 70 { :drop(build) } else { :report(build, random_report(edit rng)) }
    take_step(edit state, edit models, step)
    state.sweep(20)
    if done % 20 == 0 { check_replies(state, models) }
  }
}

// Generated steps seldom report a run that was carried. Here, the two builds carry from each other
// partway through the night, and the one that's dropped carries again.
test "the replies still agree as each build reruns what it carried from the other" (seed: u64) {
  var state = State.new(), models = empty_models(), rng = random.new(seed)
  for done in 1..=100 {
    build = if done < 20 { BuildChoice.nightly } else { BuildChoice.all[rng.below(2)] }
    step: Step = match done {
      20 => :list(:weekly, ListChoice.all[rng.below(ListChoice.all.size)])
      25 => :carry(:weekly, :nightly)
      35 | 75 => :carry(:nightly, :weekly)
      65 => :drop(:nightly)
      else => :report(build, random_report(edit rng))
    }

    take_step(edit state, edit models, step)
    state.sweep(20)
    if done % 20 == 0 { check_replies(state, models) }
  }
}

// Generated steps seldom leave a ceiling with many runs on both sides of it.
fn step_among_ceilings(edit rng: random.Rng, build: BuildChoice) -> Step {
  match rng.below(20) {
    0 => :ceiling(build, none)
    1..=3 => :ceiling(build, u8(rng.below(10)))
    else => :report(build, Sent { ..random_report(edit rng), cost: u8(rng.below(10)) })
  }
}

test "the replies still agree as ceilings come and go, and a build carries under one" (seed: u64) {
  var state = State.new(), models = empty_models(), rng = random.new(seed)
  for done in 1..=80 {
    step: Step = match done {
      35 => :ceiling(:nightly, u8(rng.below(10)))
      36 => :carry(:weekly, :nightly)
      else => step_among_ceilings(edit rng, BuildChoice.all[rng.below(2)])
    }

    take_step(edit state, edit models, step)
    if done % 20 == 0 { check_replies(state, models) }
  }
}

test "a ceiling changes only SEEDS, if that's over it, and leaves no trace once it's removed" (
  seed: u64,
) {
  var state = State.new(), models = empty_models(), rng = random.new(seed)
  var plain = State.new(), plain_models = empty_models()
  for _ in 0..40 {
    step = step_among_ceilings(edit rng, :nightly)
    take_step(edit state, edit models, step)
    if step is not :ceiling(_, _) { take_step(edit plain, edit plain_models, step) }
  }

  for query in ["ESTIMATE", "SETTINGS", "RARE"] {
    expect ask(state, "{query} nightly") == ask(plain, "{query} nightly")
  }

  usual = listing(plain, "SEEDS nightly")
  slowest = usual.map(line => u8(models[0].cost_of(run_of(line)))).max()
  for ceiling in [slowest, none] {
    take_step(edit state, edit models, :ceiling(:nightly, ceiling))
    expect listing(state, "SEEDS nightly") == usual
  }
}

fn estimates_after(take state: State, take model: Model, reports: [Sent]) -> List<Text> {
  for sent in reports { send_report(edit state, edit model, sent) }

  ["ESTIMATE", "SETTINGS", "RARE"].flat_map(query => ask(state, "{query} {model.name}"))
}

test "carried runs may be reported before, among or after the fresh ones" (seed: u64) {
  var state = State.new(), models = empty_models(), rng = random.new(seed)
  for _ in 0..10 {
    take_step(edit state, edit models, :report(:nightly, random_report(edit rng)))
  }

  for list in ListChoice.all { take_step(edit state, edit models, :list(:weekly, list)) }

  take_step(edit state, edit models, :carry(:weekly, :nightly))
  weekly = models[Int(BuildChoice.weekly)]
  kept = weekly.carried?.kept else panic("it has carried")
  mixed = List.filled_by(40, _ => random_report(edit rng))
  reruns = mixed.filter(sent => kept.has(sent.run()))
  others = mixed.filter(sent => not kept.has(sent.run()))

  expected = estimates_after(copy state, weekly, mixed)
  expect estimates_after(copy state, weekly, reruns + others) == expected
  expect estimates_after(copy state, weekly, others + reruns) == expected
}
