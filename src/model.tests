// Compares the replies with a plain model that keeps every report, by its checkpoints' names.
import codec
import random
import sha256
import ./protocol
import ./queries
import ./state { State }

// There are few of each thing, so that reports often overlap.
type SmallSeed = Int where 0 <= it < 5
type BuildChoice = nightly | weekly
type ListChoice = first | reordered | overlapping | wide | wide_reversed

// A report reaches some of its list's first four positions, and then those of `stretch`.
data Stretch { start: u8, size: u8 }

data Sent {
  list: ListChoice,
  seed: SmallSeed,
  settings: Spelling,
  cost: u8,
  hits: [Bool; 4],
  stretch: Stretch?,
}

type Step = report(BuildChoice, Sent) | list(BuildChoice, ListChoice) | drop(BuildChoice) | sweep

// The wide lists take several words of a BitSet, and have numbers that don't fit in a byte. A name
// in a short list gets a high number if a wide one was sent first.
fn ListChoice.names(self) -> List<Text> {
  match self {
    :first => ["a", "b", "c", "d"]
    :reordered => ["d", "c", "a", "b"]
    :overlapping => ["e", "a", "f", "g"]
    :wide => List.filled_by(260, i => if i == 64 { "a" } else { "w{i}" })
    :wide_reversed => ListChoice.wide.names().reversed()
  }
}

fn Sent.positions(self) -> List<Int> {
  var positions: List<Int> = [0, 1, 2, 3].filter(position => @hits[position])
  if @stretch is some(stretch) {
    size = @list.names().size
    for i in 0..Int(stretch.size) { positions.push((stretch.start + i) % size) }
  }

  positions
}

table Spelling | sent: Str | meant: Str {
  plain        | "-"       | "-"
  sorted       | "x=1,y=2" | "x=1,y=2"
  unsorted     | "y=2,x=1" | "x=1,y=2"
  swapped      | "y=1,x=2" | "x=2,y=1"
  shorter      | "x=1"     | "x=1"
}

data Heard { run: Text, settings: Text, cost: Int, reached: Set<Text> }

// All that one build has been told since it was last dropped.
data Model { name: Text, lists: List<ListChoice> = [], heard: List<Heard> = [] }

fn Model.listed(self) -> List<Text> { Set.of(@lists.flat_map(list => list.names())).keys() }

fn first_reports(heard: [Heard]) -> List<Heard> {
  var firsts = List<Heard>()
  for report in heard {
    if not firsts.any(first => first.run == report.run) { firsts.push(report) }
  }

  firsts
}

fn count_reaching(reports: [Heard], name: Str) -> Int {
  reports.count(report => report.reached.has(name))
}

// ## Checking the replies

fn ask(state: State, request: Str) -> List<Text> {
  some(:query(query)) = protocol.parse(request) else panic("it's a query")
  queries.answer(state, query).lines().map(line => copy line)
}

fn listing(state: State, request: Str) -> List<Text> {
  lines = ask(state, request)
  expect lines[0] == "OK {lines.size - 1}"
  lines[1..]
}

// Returns the value of one of a line's `key=value` words.
fn field(line: Str, key: Str) -> Text {
  values = line.words().filter_map(word => word.strip_prefix("{key}="))
  [value] = values else panic("a line has each field once")
  value
}

// A figure has four significant digits, and is unknown if there's nothing to divide by.
fn check_figure(line: Str, key: Str, amount: F64, divisor: Int) {
  shown = field(line, key)
  if divisor == 0 {
    expect shown == "unknown"
  } else {
    exact = amount / F64(divisor)
    expect shown.to_float() is some(value) and (value - exact).abs() <= exact * 0.000_501
  }
}

// Some runs, and how many checkpoints one of them reached and no other run did.
data Totals { runs: Int, cost: Int, once: Int }

fn totals_of(runs: [Heard], firsts: [Heard]) -> Totals {
  Totals {
    runs: runs.size,
    cost: runs.sum(run => run.cost),
    once: runs.sum(run => run.reached.count(name => count_reaching(firsts, name) == 1)),
  }
}

fn check_totals(line: Str, totals: Totals) {
  expect line.contains(" runs={totals.runs} cost={totals.cost} once={totals.once} ")
  check_figure(line, "new_per_run", F64(totals.once), totals.runs)
  check_figure(line, "cost_per_new", F64(totals.cost), totals.once)
}

// This follows the table in README.md.
fn check_estimate(state: State, model: Model) {
  listed = model.listed()
  firsts = first_reports(model.heard)
  counts = listed.map(name => count_reaching(firsts, name))
  totals = totals_of(firsts, firsts)
  twice = counts.count(n => n == 2)
  unreached = counts.count(n => n == 0)
  var left = 0
  while left < unreached and left * 2 * max(twice, 1) < totals.once * totals.once { left += 1 }

  for (asked, more_runs) in [("", firsts.size), ("1", 1), ("1000000", 1_000_000)] {
    [line] = ask(state, "ESTIMATE {model.name} {asked}") else panic("an estimate is one line")
    expect line.starts_with("OK listed={listed.size} reached={listed.size - unreached} ")
    check_totals(line, totals)
    undiscovered = if firsts.is_empty() { "unknown" } else { "{left}" }
    expect line.contains(" twice={twice} undiscovered={undiscovered} more_runs={more_runs} ")
    if firsts.is_empty() {
      expect line.ends_with(" expected_new=unknown")
      continue
    }

    at_this_pace = F64(totals.once * more_runs) / F64(totals.runs)
    found = if left == 0 { 0.0 } else { F64(left) * (1.0 - (-at_this_pace / F64(left)).exp()) }
    check_figure(line, "expected_new", found, 1)

    // Rule 5 holds of the figures as they're shown, after rounding.
    for key in ["undiscovered", "expected_new"] {
      shown = field(line, key).to_float() else panic("there are runs")
      expect shown <= F64(unreached)
      expect shown > 0.0 or not (counts.has(1) and counts.has(0))
    }
  }
}

// Compares the rates exactly, by multiplying out their divisors.
fn ranks_above(a: Totals, b: Totals) -> Bool {
  if (a.once == 0) != (b.once == 0) { return b.once == 0 }
  if a.cost * b.once != b.cost * a.once { return a.cost * b.once < b.cost * a.once }
  if a.once * b.runs != b.once * a.runs { return a.once * b.runs > b.once * a.runs }
  a.runs < b.runs
}

fn check_settings(state: State, model: Model) {
  firsts = first_reports(model.heard)
  lines = listing(state, "SETTINGS {model.name}")
  ranking = lines.map(line => field(line, "settings"))
  expect ranking.sorted() == Set.of(firsts.map(run => run.settings)).keys().sorted()

  totals = ranking.map(settings => totals_of(firsts.filter(it => it.settings == settings), firsts))
  for i, line in lines { check_totals(line, totals[i]) }

  for i in 1..lines.size {
    expect not ranks_above(totals[i], totals[i - 1])
    expect ranks_above(totals[i - 1], totals[i]) or ranking[i - 1] < ranking[i]
  }
}

fn check_rare(state: State, model: Model) {
  firsts = first_reports(model.heard)
  var expected = List<Text>()
  for name in model.listed() {
    earliest = firsts.first_where(report => report.reached.has(name)) else continue
    runs = count_reaching(firsts, name)
    if runs <= 5 {
      expected.push("runs={runs} {earliest.run} checkpoint={name}")
    }
  }

  lines = listing(state, "RARE {model.name}")
  expect lines.sorted() == expected.sorted()
  expect lines.map(line => field(line, "runs")).is_sorted()
}

// The checkpoints that each run counts for. They're those that every one of its reports reached,
// and of the others that it ever reached, those that no run is sure of.
fn what_runs_count_for(heard: [Heard]) -> Map<Text, Set<Text>> {
  var sure = Map<Text, Set<Text>>()
  for report in heard {
    sure[report.run] = report.reached.intersection(sure.get(report.run) else report.reached)
  }

  var counted = copy sure
  for report in heard {
    for name in report.reached {
      if not sure.any((_, names) => names.has(name)) { counted[report.run].add(name) }
    }
  }

  counted
}

fn check_seeds(state: State, model: Model) {
  lines = listing(state, "SEEDS {model.name}")
  kept = lines.map(line => "seed={field(line, "seed")} settings={field(line, "settings")}")
  counted = what_runs_count_for(model.heard)
  for name in model.listed() {
    expect kept.any(run => counted[run].has(name)) == (count_reaching(model.heard, name) > 0)
  }

  for i, line in lines {
    only = field(line, "only")
    expect kept.filter(run => counted[run].has(only)) == [kept[i]]
    own = model.heard.filter(report => report.run == kept[i])
    varies = own.any(report => report.reached != own[0].reached)
    expect line == "{kept[i]} cost={own[0].cost} varies={varies} only={only}"
  }

  check_order_of_seeds(kept.map(run => counted[run]))
}

// No run adds more to those above a line than that line's run does.
fn check_order_of_seeds(counted: [Set<Text>]) {
  var covered = Set<Text>()
  for i, run in counted {
    adds = counted[i..].map(later => later.difference(covered).size)
    expect adds[0] == adds.max()
    covered.add_all(run)
  }
}

// Each step is for one build, but all of them are checked, in case it leaks into another.
fn check_replies(state: State, models: [Model]) {
  in_use = models.filter(model => not model.lists.is_empty())
  expect listing(state, "BUILDS") == in_use.map(model => "build={model.name}")
  for model in models {
    if model.lists.is_empty() {
      for query in ["ESTIMATE", "SETTINGS", "RARE", "SEEDS"] {
        expect ask(state, "{query} {model.name}") fails :no_build
      }
    } else {
      check_estimate(state, model)
      check_settings(state, model)
      check_rare(state, model)
      check_seeds(state, model)
    }
  }
}

// ## Taking the steps

fn send_list(edit state: State, edit model: Model, list: ListChoice) {
  names = protocol.parse_list(list.names().map(name => copy name.bytes))
  expect codec.hex(state.add_list(protocol.parse_build(model.name), names)) == list_id(list)
  model.lists.push_unique(list)
}

fn list_id(list: ListChoice) -> Text { codec.hex(sha256.sha256("{list.names().join("\n")}\n")) }

// As a worker would, this only sends the list once the report has been refused for lack of it.
fn send_report(edit state: State, edit model: Model, sent: Sent) {
  positions = sent.positions()
  line = "RUN {model.name} {list_id(sent.list)} {sent.seed} {sent.cost} {sent.settings.sent} "
    + positions.map(position => "{position}").join(" ")
  some(:run(build, report)) = protocol.parse(line) else panic("it's a report")
  if model.lists.is_empty() {
    expect state.add_report(build, report) fails :no_build
    send_list(edit state, edit model, sent.list)
  } else if not model.lists.has(sent.list) {
    expect state.add_report(build, report) fails :no_list
    send_list(edit state, edit model, sent.list)
  }

  run = "seed={sent.seed} settings={sent.settings.meant}"
  is_repeat = model.heard.any(earlier => earlier.run == run)
  expect (state.add_report(build, report) is :repeat) == is_repeat

  names = sent.list.names()
  reached = Set.of(positions.map(position => names[position]))
  model.heard.push(Heard { run, settings: sent.settings.meant, cost: sent.cost, reached })
}

fn take_step(edit state: State, edit models: List<Model>, step: Step) {
  match step {
    :report(build, sent) => send_report(edit state, edit models[Int(build)], sent)
    :list(build, list) => send_list(edit state, edit models[Int(build)], list)
    :drop(build) => if models[Int(build)].lists.is_empty() {
      expect state.drop_build(protocol.parse_build(build.name)) fails :no_build
    } else {
      state.drop_build(protocol.parse_build(build.name))
      models[Int(build)] = Model { name: build.name }
    }
    :sweep => state.sweep(2)
  }
}

fn empty_models() -> List<Model> { BuildChoice.all.map(build => Model { name: build.name }) }

test "every reply agrees with a list of the reports" (steps: List<Step>) {
  var state = State.new(), models = empty_models()
  for step in steps {
    take_step(edit state, edit models, step)
    check_replies(state, models)
  }
}

fn random_report(edit rng: random.Rng) -> Sent {
  Sent {
    list: ListChoice.all[rng.below(ListChoice.all.size)],
    seed: SmallSeed(rng.below(5)),
    settings: Spelling.all[rng.below(Spelling.all.size)],
    cost: u8(rng.below(3)),  // So that settings often tie.
    hits: [rng.below(2) == 0, rng.below(4) == 0, rng.below(8) == 0, rng.below(16) == 0],
    stretch: Stretch { start: u8(rng.below(256)), size: u8(rng.below(1 << rng.below(8))) },
  }
}

// Generated steps are few, and drop a build too often for its checkpoints to become common.
test "the replies still agree after a long night on both builds" (seed: u64) {
  var state = State.new(), models = empty_models(), rng = random.new(seed)
  for done in 1..=120 {
    build = BuildChoice.all[rng.below(BuildChoice.all.size)]
    step: Step = if done == 70 { :drop(build) } else { :report(build, random_report(edit rng)) }
    take_step(edit state, edit models, step)
    state.sweep(20)
    if done % 20 == 0 { check_replies(state, models) }
  }
}
