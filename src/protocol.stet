// Parses requests. README.md lists the commands.
import codec
import ./generator { Settings }
import ./queries { Query }
import ./refusal { Refusal }
import ./state { Report }
import ./terms { BuildName, CheckpointName, Cost, Digest, max_checkpoints }

pub type ListSize = Int where 1 <= it <= max_checkpoints

pub type Request =
  // The list's lines follow. They have to be read even if the build's name is bad, so that's
  // checked afterward.
  | list(build: Text, size: ListSize)
  | run(BuildName, Report)
  | seeds(BuildName)
  | carry(BuildName, earlier: BuildName)
  | set_ceiling(BuildName, Cost?)
  | drop(BuildName)
  | query(Query)

// Returns none if the line isn't a command, in which case the next line may not be one either.
pub fn parse(line: [u8]) -> Request? {
  words = (try line.utf8()).words().list()
  match words {
    ["LIST", build, size] => :list(build, try ListSize.of(try size.parse_digits(10)))
    ["RUN", build, list, seed, cost, settings, ..] => :run(parse_build(build), Report {
      list: parse_digest(list) else fail Refusal.bad_list,
      seed: seed.to_u64() else fail Refusal.bad_seed,
      cost: parse_cost(cost) else fail Refusal.bad_cost,
      settings: Settings.parse(settings) else fail Refusal.bad_settings,
      positions: words[6..].map(word => parse_size(word) else fail Refusal.bad_position),
    })
    ["CARRY", build, earlier] => :carry(parse_build(build), parse_build(earlier))
    ["CEILING", build] => :query(:ceiling(parse_build(build)))
    ["CEILING", build, "-"] => :set_ceiling(parse_build(build), none)
    ["CEILING", build, cost] =>
      :set_ceiling(parse_build(build), parse_cost(cost) else fail Refusal.bad_cost)
    ["DROP", build] => :drop(parse_build(build))
    ["BUILDS"] => :query(:builds)
    ["ESTIMATE", build] => :query(:estimate(parse_build(build), none))
    ["ESTIMATE", build, runs] =>
      :query(:estimate(parse_build(build), parse_size(runs) else fail Refusal.bad_runs))
    ["SETTINGS", build] => :query(:settings(parse_build(build)))
    ["SEEDS", build] => :seeds(parse_build(build))
    ["RARE", build] => :query(:rare(parse_build(build)))
    ["DUE", build] => :query(:due(parse_build(build)))
    ["MISSING", build] => :query(:missing(parse_build(build)))
    else => none
  }
}

pub fn parse_build(word: Str) -> BuildName { BuildName.of(word) else fail Refusal.bad_build }

pub fn parse_list(lines: [List<u8>]) -> List<CheckpointName> {
  names = lines.map(line => parse_checkpoint(line) else fail Refusal.bad_checkpoint)

  // Two positions with one name would count as one checkpoint, though the worker has two.
  if Set.of(names).size < names.size { fail Refusal.duplicate_checkpoint }
  names
}

fn parse_checkpoint(line: [u8]) -> CheckpointName? { CheckpointName.of(try line.utf8()) }

fn parse_digest(word: Str) -> Digest? {
  bytes = try codec.from_hex(word)
  var digest: Digest = [0; 32]
  if bytes.size != digest.size { return none }
  for i, byte in bytes { digest[i] = byte }

  digest
}

fn parse_cost(word: Str) -> Cost? { Cost.of(try word.parse_digits(10)) }

fn parse_size(word: Str) -> Size? { Size.of(try word.parse_digits(10)) }
