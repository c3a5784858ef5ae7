// Parses requests. README.md lists the commands.
import ./refusal { Refusal }
import ./terms { BuildName, CheckpointName, max_checkpoints }

pub type ListSize = Int where 1 <= it <= max_checkpoints

pub type Request =
  // The list's lines follow. They have to be read even if the build's name is bad, so that's
  // checked afterward.
  | list(build: Text, size: ListSize)

// Returns none if the line isn't a command, in which case the next line may not be one either.
pub fn parse(line: [u8]) -> Request? {
  match (try line.utf8()).words().list() {
    ["LIST", build, size] => :list(build, try ListSize.of(try size.parse_digits(10)))
    else => none
  }
}

pub fn parse_build(word: Str) -> BuildName { BuildName.of(word) else fail Refusal.bad_build }

pub fn parse_list(lines: [List<u8>]) -> List<CheckpointName> {
  names = lines.map(line => parse_checkpoint(line) else fail Refusal.bad_checkpoint)

  // Two positions with one name would count as one checkpoint, though the worker has two.
  if Set.of(names).size < names.size { fail Refusal.duplicate_checkpoint }
  names
}

fn parse_checkpoint(line: [u8]) -> CheckpointName? { CheckpointName.of(try line.utf8()) }
