// Every error that the server sends. A refused request has changed nothing, unless it's `down`.

// `closes` says that the connection ends after the reply.
pub table Refusal      | closes: Bool | explanation: Str {
  bad_build            | false        | "a build's name is 1 to 128 printable ASCII characters"
  bad_checkpoint       | false        | "a checkpoint's name is 1 to 256 bytes of printable text"
  duplicate_checkpoint | false        | "the list has a name twice"
  bad_list             | false        | "a list's id is 64 hexadecimal digits"
  bad_seed             | false        | "a seed is a whole number from 0 to 18446744073709551615"
  bad_cost             | false        | "a cost is a whole number from 0 to 1000000000000000"
  bad_settings         | false        | "settings are - or key=value,key=value in 512 ASCII bytes, with no key twice"
  bad_position         | false        | "a position is a whole number from 0, and less than the list's size"
  bad_runs             | false        | "a number of runs is a whole number from 0 to 72057594037927936"
  no_build             | false        | "no list has been sent for that build"
  no_list              | false        | "that list hasn't been sent for that build"
  same_build           | false        | "a build can't carry from itself"
  already_carried      | false        | "that build has carried from another"
  not_carried          | false        | "that build hasn't carried"
  too_many_checkpoints | false        | "a build may have 100000 checkpoints"
  too_many_lists       | false        | "a build may have 1000 lists"
  too_many_settings    | false        | "a build may have 100000 choices of settings"
  too_many_builds      | false        | "the server may have 1000 builds"
  full                 | false        | "the server is out of memory or disk, so drop old builds"
  busy                 | false        | "try again later"
  // The client's next line may not be the start of a request after these.
  unknown              | true         | "not a command"
  too_long             | true         | "the line is over its limit"
  crowded              | true         | "try again later"
  // The client has to begin again after these.
  denied               | true         | "begin with AUTH and a valid token"
  down                 | true         | "the request may or may not have taken effect"
}

// A client sees `crowded` as `busy`. It's for a list or a new connection that there's no slot for,
// where `busy` is for a query, SEEDS or CARRY.
fn Refusal.code(self) -> Str {
  if self is :crowded { Refusal.busy.name } else { @name }
}

pub fn Refusal.reply(self) -> Text { "ERR {@code()} {@explanation}\n" }
