// Compares the replies with a plain model that keeps every report, by its checkpoints' names.
import codec
import ./protocol
import ./queries
import ./state { State }

// There are few of each thing, so that reports often overlap.
type SmallSeed = Int where 0 <= it < 5

type Step =
  | report(list: ListChoice, seed: SmallSeed, settings: Spelling, cost: u8, hits: [Bool; 4])
  | drop
  | sweep

table ListChoice | names: Str {
  first          | "a b c d"
  reordered      | "d c a b"
  overlapping    | "e a f g"
}

table Spelling | sent: Str | meant: Str {
  plain        | "-"       | "-"
  sorted       | "x=1,y=2" | "x=1,y=2"
  unsorted     | "y=2,x=1" | "x=1,y=2"
  swapped      | "y=1,x=2" | "x=2,y=1"
  shorter      | "x=1"     | "x=1"
}

data Heard { seed: Int, settings: Text, cost: Int, reached: List<Text> }

fn Heard.run(self) -> Text { "seed={@seed} settings={@settings}" }

fn first_reports(heard: [Heard]) -> List<Heard> {
  var firsts = List<Heard>()
  for report in heard {
    if not firsts.any(first => first.run() == report.run()) { firsts.push(report) }
  }

  firsts
}

fn reaching(reports: [Heard], name: Str) -> List<Heard> {
  reports.filter(report => report.reached.has(name))
}

const all_names: List<Text> = ["a", "b", "c", "d", "e", "f", "g"]

fn ask(state: State, request: Str) -> List<Text> {
  some(:query(query)) = protocol.parse(request) else panic("it's a query")
  queries.answer(state, query).lines().map(line => copy line)
}

// Returns the value of one of a line's `key=value` words.
fn field(line: Str, key: Str) -> Text {
  values = line.words().filter_map(word => word.strip_prefix("{key}="))
  [value] = values else panic("a line has each field once")
  value
}

// A figure has four significant digits, and is unknown if there's nothing to divide by.
fn check_figure(line: Str, key: Str, amount: F64, divisor: Int) {
  shown = field(line, key)
  if divisor == 0 {
    expect shown == "unknown"
  } else {
    exact = amount / F64(divisor)
    expect shown.to_float() is some(value) and (value - exact).abs() <= exact * 0.000_501
  }
}

// Some runs, and how many checkpoints one of them reached and no other run did.
data Totals { runs: Int, cost: Int, once: Int }

fn totals_of(runs: [Heard], firsts: [Heard]) -> Totals {
  Totals {
    runs: runs.size,
    cost: runs.sum(run => run.cost),
    once: runs.sum(run => run.reached.count(name => reaching(firsts, name).size == 1)),
  }
}

fn check_totals(line: Str, totals: Totals) {
  expect line.contains(" runs={totals.runs} cost={totals.cost} once={totals.once} ")
  check_figure(line, "new_per_run", F64(totals.once), totals.runs)
  check_figure(line, "cost_per_new", F64(totals.cost), totals.once)
}

// This follows the table in README.md.
fn check_estimate(state: State, listed: [Text], firsts: [Heard]) {
  counts = listed.map(name => reaching(firsts, name).size)
  totals = totals_of(firsts, firsts)
  twice = counts.count(n => n == 2)
  unreached = counts.count(n => n == 0)
  var left = 0
  while left < unreached and left * 2 * max(twice, 1) < totals.once * totals.once { left += 1 }

  for (asked, more_runs) in [("", firsts.size), ("1", 1), ("1000000", 1_000_000)] {
    [line] = ask(state, "ESTIMATE build {asked}") else panic("an estimate is one line")
    expect line.starts_with("OK listed={listed.size} reached={listed.size - unreached} ")
    check_totals(line, totals)
    expect line.contains(" twice={twice} undiscovered={left} more_runs={more_runs} ")

    at_this_pace = F64(totals.once * more_runs) / F64(totals.runs)
    found = if left == 0 { 0.0 } else { F64(left) * (1.0 - (-at_this_pace / F64(left)).exp()) }
    check_figure(line, "expected_new", found, 1)

    // Rule 5 holds of the figures as they're shown, after rounding.
    for key in ["undiscovered", "expected_new"] {
      shown = field(line, key).to_float() else panic("there are runs")
      expect shown <= F64(unreached)
      expect shown > 0.0 or not (counts.has(1) and counts.has(0))
    }
  }
}

// Compares the rates exactly, by multiplying out their divisors.
fn ranks_above(a: Totals, b: Totals) -> Bool {
  if (a.once == 0) != (b.once == 0) { return b.once == 0 }
  if a.cost * b.once != b.cost * a.once { return a.cost * b.once < b.cost * a.once }
  if a.once * b.runs != b.once * a.runs { return a.once * b.runs > b.once * a.runs }
  a.runs < b.runs
}

fn check_settings(state: State, firsts: [Heard]) {
  lines = ask(state, "SETTINGS build")[1..]
  ranking = lines.map(line => field(line, "settings"))
  expect ranking.sorted() == Set.of(firsts.map(run => run.settings)).keys().sorted()

  totals = ranking.map(settings => totals_of(firsts.filter(it => it.settings == settings), firsts))
  for i, line in lines { check_totals(line, totals[i]) }

  for i in 1..lines.size {
    expect not ranks_above(totals[i], totals[i - 1])
    expect ranks_above(totals[i - 1], totals[i]) or ranking[i - 1] < ranking[i]
  }
}

fn check_rare(state: State, firsts: [Heard]) {
  var expected = List<Text>()
  for name in all_names {
    runs = reaching(firsts, name)
    if 1 <= runs.size <= 5 {
      expected.push("runs={runs.size} {runs[0].run()} checkpoint={name}")
    }
  }

  lines = ask(state, "RARE build")[1..]
  expect lines.sorted() == expected.sorted()
  expect lines.map(line => field(line, "runs")).is_sorted()
}

fn check_seeds(state: State, heard: [Heard]) {
  lines = ask(state, "SEEDS build")[1..]
  kept_reports = heard.filter(report => lines.any(line => line.starts_with("{report.run()} ")))
  for name in all_names {
    expect reaching(kept_reports, name).is_empty() == reaching(heard, name).is_empty()
  }

  expect first_reports(kept_reports).size == lines.size
  for line in lines {
    only = line.cut_text("only=").1 else panic("each line names a checkpoint")
    [keeper] = first_reports(reaching(kept_reports, only)) else panic("one kept run reaches it")
    own = heard.filter(report => report.run() == keeper.run())
    varies = own.any(report => report.reached.sorted() != own[0].reached.sorted())
    expect line == "{keeper.run()} cost={own[0].cost} varies={varies} only={only}"
  }
}

test "every reply agrees with a list of the reports" (steps: List<Step>) {
  var state = State.new(), heard = List<Heard>(), listed = Set<Text>()
  for step in steps {
    match step {
      :drop => if not heard.is_empty() {
        state.drop_build("build")
        heard.clear()
        listed.clear()
      }
      :sweep => state.sweep(2)
      :report(list, seed, settings, cost, hits) => {
        names = list.names.words().map(name => copy name)
        id = state.add_list("build", protocol.parse_list(names.map(name => copy name.bytes)))
        listed.extend(names)
        positions = [0, 1, 2, 3].filter(position => hits[position])
        line = "RUN build {codec.hex(id)} {seed} {cost} {settings.sent} "
          + positions.map(position => "{position}").join(" ")
        some(:run(build, report)) = protocol.parse(line) else panic("it's a report")
        novelty = state.add_report(build, report)

        runs_before = first_reports(heard).size
        reached = positions.map(position => names[position])
        heard.push(Heard { seed, settings: settings.meant, cost, reached })
        expect (novelty is :fresh) == (first_reports(heard).size > runs_before)
      }
    }

    if heard.is_empty() { continue }
    check_estimate(state, listed.keys(), first_reports(heard))
    check_settings(state, first_reports(heard))
    check_rare(state, first_reports(heard))
    check_seeds(state, heard)
  }
}
