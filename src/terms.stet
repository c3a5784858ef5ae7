// The names and numbers that the other modules share. Each one's limits are part of its type, so
// they're checked once, where it's read. The spec gives no limits, so these are this server's own.

pub const max_checkpoints = 100_000  // For one build, counting all of its lists.
pub const max_name_size = 256

pub type BuildName = Text where 1 <= it.size <= 128 and it.bytes.all(c => c is '!'..='~')
pub type CheckpointName = Text where is_checkpoint_name(it)

// The server's own number for one of a build's checkpoints. It's the same whichever list named the
// checkpoint, unlike a position in a list.
pub type Checkpoint = u32 where it < max_checkpoints

// Rows are kept under a build's id, which is shorter than its name and is never used again.
pub type BuildId = distinct Int

pub type Seed = u64
pub type Cost = Int where 0 <= it <= 1_000_000_000_000_000  // In any unit that the team chooses.
pub type Digest = [u8; 32]                                  // A SHA-256 hash.

// A name may have spaces inside it, as a function's signature does.
fn is_checkpoint_name(text: Str) -> Bool {
  if not 1 <= text.size <= max_name_size or text.trim() != text { return false }
  for char in text.chars {
    if char.is_unsafe_to_print() { return false }
  }

  true
}
