// What the scenes share. A scene runs the real main on a simulated network, disk and clock.
import codec
import sha256
import server/scenarios { close, write_bytes }
import ../main

pub fn with_server(scenario: fn()) {
  scenarios.run(main.main, settings: ["--listen", "127.0.0.1:8090"], scenario)
}

// ## Requests and replies

// Sends a request on the named connection, which stays open. Returns the reply, which is empty if
// there wasn't one.
pub fn send(connection: Str, request: Str) -> Text {
  write_bytes(connection, "{request}\n", 10s).bytes().utf8_lossy().trim_end()
}

// Sends a request on a connection of its own, so none is left open for a restart to break.
pub fn expect_reply(request: Str, reply: Str) {
  expect send("setup", request) == reply
  close("setup")
}

pub fn is_refused(reply: Str, code: Str) -> Bool {
  reply.starts_with("ERR {code} ") and reply.lines().size == 1
}

// Works out a list's id as README.md tells a worker to.
pub fn list_id(lines: Str) -> Text { codec.hex(sha256.sha256("{lines}\n")) }

// ## Setting up a build
//
// A scene sends a list, and then reports runs on it. Checkpoints are given by name, with commas
// between them:
//
//     mon = send_list("mon", "a,b,c")
//     expect_fresh(mon.run(1, "a,c", cost: 5))

// A build, as it's seen by a worker who uses one of its lists.
pub data Build { name: Text, checkpoints: List<Text> }

fn names_in(checkpoints: Str) -> List<Text> {
  checkpoints.split(',').filter(name => not name.is_empty()).map(name => copy name)
}

pub fn Build.new(name: Str, checkpoints: Str) -> Build {
  Build { name, checkpoints: names_in(checkpoints) }
}

pub fn Build.list_id(self) -> Text { list_id(@checkpoints.join("\n")) }

pub fn send_list(name: Str, checkpoints: Str) -> Build {
  build = Build(name, checkpoints)
  request = "LIST {name} {build.checkpoints.size}\n{build.checkpoints.join("\n")}"
  expect_reply(request, "OK {build.list_id()}")
  build
}

// Returns the request that reports a run.
pub fn Build.run(self, seed: Int, reached: Str, cost: Int = 1, settings: Str = "-") -> Text {
  positions = names_in(reached).map(name => @checkpoints.find(name) else panic("it's in the list"))
  @run_spelled("{seed} {cost} {settings} {positions.map(position => "{position}").join(" ")}")
}

// This is for a test of how a report is spelled. `words` is all that follows the list's id.
pub fn Build.run_spelled(self, words: Str) -> Text { "RUN {@name} {@list_id()} {words}" }

pub fn expect_fresh(report: Str) { expect_reply(report, "OK fresh") }

pub fn expect_carried(report: Str) { expect_reply(report, "OK carried") }

pub fn expect_repeat(report: Str) { expect_reply(report, "OK repeat") }

// ## Reading the seeds

// Returns the lines of SEEDS.
pub fn seeds(build: Str) -> List<Text> {
  lines = send("team", "SEEDS {build}").lines().map(line => copy line)
  expect lines[0] == "OK {lines.size - 1}"
  lines[1..]
}

// Returns a line of SEEDS, with the same defaults as `Build.run`.
pub fn kept(
  seed: Int,
  only: Str,
  cost: Int = 1,
  settings: Str = "-",
  varies: Bool = false,
) -> Text {
  "seed={seed} settings={settings} cost={cost} varies={varies} only={only}"
}
