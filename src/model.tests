// Compares the replies with a plain model that keeps every report, by its checkpoints' names.
import codec
import ./protocol
import ./queries
import ./state { State }

// There are few of each thing, so that reports often overlap.
type SmallSeed = Int where 0 <= it < 5

type Step =
  | report(list: ListChoice, seed: SmallSeed, settings: Spelling, cost: u8, hits: [Bool; 4])
  | drop
  | sweep

table ListChoice | names: Str {
  first          | "a b c d"
  reordered      | "d c a b"
  overlapping    | "e a f g"
}

table Spelling | sent: Str | meant: Str {
  plain        | "-"       | "-"
  sorted       | "x=1,y=2" | "x=1,y=2"
  unsorted     | "y=2,x=1" | "x=1,y=2"
}

data Heard { seed: Int, settings: Text, cost: Int, reached: List<Text> }

fn Heard.run(self) -> Text { "seed={@seed} settings={@settings}" }

fn first_reports(heard: [Heard]) -> List<Heard> {
  var firsts = List<Heard>()
  for report in heard {
    if not firsts.any(first => first.run() == report.run()) { firsts.push(report) }
  }

  firsts
}

fn reaching(reports: [Heard], name: Str) -> List<Heard> {
  reports.filter(report => report.reached.has(name))
}

const all_names: List<Text> = ["a", "b", "c", "d", "e", "f", "g"]

fn ask(state: State, request: Str) -> List<Text> {
  some(:query(query)) = protocol.parse(request) else panic("it's a query")
  queries.answer(state, query).lines().map(line => copy line)
}

fn check_estimates(state: State, firsts: [Heard]) {
  counts = all_names.map(name => reaching(firsts, name).size)
  totals = "runs={firsts.size} cost={firsts.sum(it => it.cost)} once={counts.count(n => n == 1)}"
  estimate = ask(state, "ESTIMATE build")[0]
  expect estimate.contains(" reached={counts.count(n => n > 0)} {totals} ")
  expect estimate.contains(" twice={counts.count(n => n == 2)} ")

  ranking = ask(state, "SETTINGS build")[1..]
  groups = firsts.group_by(report => report.settings)
  expect ranking.size == groups.size
  for settings, runs in groups {
    once = runs.sum(run => run.reached.count(name => reaching(firsts, name).size == 1))
    start = "settings={settings} runs={runs.size} cost={runs.sum(it => it.cost)} once={once} "
    expect ranking.any(line => line.starts_with(start))
  }
}

fn check_rare(state: State, firsts: [Heard]) {
  var expected = List<Text>()
  for name in all_names {
    runs = reaching(firsts, name)
    if 1 <= runs.size <= 5 {
      expected.push("runs={runs.size} {runs[0].run()} checkpoint={name}")
    }
  }

  expect ask(state, "RARE build")[1..].sorted() == expected.sorted()
}

fn check_seeds(state: State, heard: [Heard]) {
  lines = ask(state, "SEEDS build")[1..]
  kept_reports = heard.filter(report => lines.any(line => line.starts_with("{report.run()} ")))
  for name in all_names {
    expect reaching(kept_reports, name).is_empty() == reaching(heard, name).is_empty()
  }

  expect first_reports(kept_reports).size == lines.size
  for line in lines {
    only = line.cut_text("only=").1 else panic("each line names a checkpoint")
    [keeper] = first_reports(reaching(kept_reports, only)) else panic("one kept run reaches it")
    own = heard.filter(report => report.run() == keeper.run())
    varies = own.any(report => report.reached.sorted() != own[0].reached.sorted())
    expect line == "{keeper.run()} cost={own[0].cost} varies={varies} only={only}"
  }
}

test "every reply agrees with a list of the reports" (steps: List<Step>) {
  var state = State.new(), heard = List<Heard>()
  for step in steps {
    match step {
      :drop => if not heard.is_empty() {
        state.drop_build("build")
        heard.clear()
      }
      :sweep => state.sweep(2)
      :report(list, seed, settings, cost, hits) => {
        names = list.names.words().map(name => copy name)
        id = state.add_list("build", protocol.parse_list(names.map(name => copy name.bytes)))
        positions = [0, 1, 2, 3].filter(position => hits[position])
        line = "RUN build {codec.hex(id)} {seed} {cost} {settings.sent} "
          + positions.map(position => "{position}").join(" ")
        some(:run(build, report)) = protocol.parse(line) else panic("it's a report")
        novelty = state.add_report(build, report)

        runs_before = first_reports(heard).size
        reached = positions.map(position => names[position])
        heard.push(Heard { seed, settings: settings.meant, cost, reached })
        expect (novelty is :fresh) == (first_reports(heard).size > runs_before)
      }
    }

    if heard.is_empty() { continue }
    check_estimates(state, first_reports(heard))
    check_rare(state, first_reports(heard))
    check_seeds(state, heard)
  }
}
