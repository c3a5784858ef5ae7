// Why a request was refused. A refused request changes nothing.
pub table Refusal      | explanation: Str {
  bad_build            | "a build's name is 1 to 128 printable ASCII characters"
  bad_checkpoint       | "a checkpoint's name is 1 to 256 bytes of printable text"
  duplicate_checkpoint | "the list has a name twice"
  bad_list             | "a list's id is 64 hexadecimal digits"
  bad_seed             | "a seed is a whole number from 0 to 18446744073709551615"
  bad_cost             | "a cost is a whole number from 0 to 1000000000000000"
  bad_settings         | "settings are - or key=value,key=value in 512 ASCII bytes, with no key twice"
  bad_position         | "a position is a whole number from 0, and less than the list's size"
  bad_runs             | "a number of runs is a whole number from 0 to 72057594037927936"
  no_build             | "no list has been sent for that build"
  no_list              | "that list hasn't been sent for that build"
  same_build           | "a build can't carry from itself"
  already_carried      | "that build has carried from another"
  not_carried          | "that build hasn't carried"
  too_many_checkpoints | "a build may have 100000 checkpoints"
  too_many_lists       | "a build may have 1000 lists"
  too_many_settings    | "a build may have 100000 choices of settings"
  too_many_builds      | "the server may have 1000 builds"
  full                 | "the server is out of memory or disk, so drop old builds"
  busy                 | "try again later"
}

pub fn Refusal.reply(self) -> Text { "ERR {@name} {@explanation}\n" }
